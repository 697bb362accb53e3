// What a look back asks for, and the order of what it finds.
import ./article { Reference }
import ./profile { Score }

// Below this, an article shares little but common words, whatever the reader's threshold is.
// pace.min_threshold has the same value for the same reason. They're two settings because that one
// also limits every saved threshold, and this one can change without touching saved data.
pub const min_score = 20_000

pub type Count = Int where 1 <= it <= 100

// Every reference begins with the empty prefix.
pub data Search { count: Count, prefix: Text = "" }

// The score and the words stay as they were when the article was found.
pub data Find { article: Reference, score: Score, words: List<Text> }

fn Find.outranks(self, article: Reference, score: Score) -> Bool {
  @score > score or (@score == score and @article < article)
}

// Higher scores come first, and equal ones in the byte order of their references.
pub spec fn is_ranked(best: [Find]) -> Bool {
  every j in 0..best.size {
    every i in 0..j { best[i].comes_before(best[j].article, best[j].score) }
  }
}

pub spec fn Find.comes_before(self, article: Reference, score: Int) -> Bool {
  if @score == score { @article < article } else { @score > score }
}

// Whether the article is among the best, or else `count` others come before it.
pub spec fn accounts_for(best: [Find], count: Int, article: Reference, score: Int) -> Bool {
  (any find in best { find.article == article and find.score == score })
    or (best.size == count and every find in best { find.comes_before(article, score) })
}

pub fn has_place(best: [Find], count: Count, article: Reference, score: Score) -> Bool {
  proved require is_ranked(best) and best.size <= count
  claim result or accounts_for(best, count, article, score)

  best.size < count or not best[count - 1].outranks(article, score)
}

// Puts a find in its place, and drops the last if there are then over `count`.
pub fn rank(edit best: List<Find>, count: Count, new: Find) {
  proved require is_ranked(best) and best.size <= count
  proved require every find in best { find.article != new.article }
  claim is_ranked(best) and best.size == min(old best.size + 1, count)
  claim every find in best { find == new or (old best).has(find) }
  claim accounts_for(best, count, new.article, new.score)
  claim every article: Reference, score: Score {
    if accounts_for(old best, count, article, score) { accounts_for(best, count, article, score) }
  }

  place = best.find_where(find => not find.outranks(new.article, new.score)) else best.size
  best.insert(place, new)
  best.truncate(count)
}
