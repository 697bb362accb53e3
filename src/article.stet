// What a publisher sends: an article's reference and its text.
import ./terms { Terms }

pub const max_reference_size = 200
pub const max_text_size = 100_000  // A whole broadsheet page is about 60 KB.

// The publisher's own name for an article, such as "1871-10-09/p1/3". It's one word in the
// protocol.
pub type Reference = Text
  where 1 <= it.size <= max_reference_size and it.bytes.all(byte => byte is '!'..='~')

// The text of an article or a sample. It's passed on inside one line, often to a terminal, so it
// can't hold a line break or an escape sequence.
pub type Clipping = Text
  where 1 <= it.size <= max_text_size and not it.chars.any(c => is_control(c))

fn is_control(c: Char) -> Bool {
  c != '\t' and c is '\u{0}'..='\u{1f}' | '\u{7f}'..='\u{9f}' | '\u{2028}' | '\u{2029}'
}

// The terms are saved too, so that they stay the same if the splitting of words ever changes.
pub data Article { text: Clipping, terms: Terms }

pub fn Article.new(text: Clipping) -> Article { Article { text, terms: terms.of(text) } }
