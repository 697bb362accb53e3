// What a look back asks for, and the order of what it finds.
import ./article { Reference }
import ./profile { Score }

pub const min_score = 20_000  // whatever the reader's threshold is

pub type Count = Int where 1 <= it <= 100

// Every reference begins with the empty prefix.
pub data Search { count: Count, prefix: Text = "" }

// The score and the words stay as they were when the article was found.
pub data Find { article: Reference, score: Score, words: List<Text> }

pub fn Find.outranks(self, article: Reference, score: Score) -> Bool {
  @score > score or (@score == score and @article < article)
}
