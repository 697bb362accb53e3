// A delivery or a find as its reader sees it, in a MATCH line or the reply to READ.
import ./article { Clipping, Reference }
import ./finds { Find }
import ./label { Label, Number }
import ./mailbox { Delivery }
import ./profile { Score }

pub data Letter {
  label: Label,
  article: Reference,
  score: Score,
  threshold: Score?,  // A find has none.
  words: List<Text>,
  text: Clipping,  // the article's present text
}

pub fn Letter.of_delivery(number: Number, take delivery: Delivery, take text: Clipping) -> Letter {
  Delivery { article, score, threshold, words } = take delivery
  Letter { label: :delivery(number), article, score, threshold, words, text }
}

pub fn Letter.of_find(number: Number, take find: Find, take text: Clipping) -> Letter {
  Find { article, score, words } = take find
  Letter { label: :find(number), article, score, threshold: none, words, text }
}
