// Turns a text into weighted words. The weights are integers, so that sums of them can be undone
// exactly.
import unicode

// The squares of a text's weights add up to the square of this, less rounding. So a long article
// carries no more weight than a short one.
pub const unit = 10_000
const max_word_size = 64  // Anything longer is noise from the scanner.
const zero_width_space = '\u{200b}'
const letter_apostrophe = '\u{2bc}'  // Unicode counts it as a letter.
const dot_above = '\u{307}'
const umlaut = '\u{308}'
const small_e_above = '\u{364}'

// Until an archive has some articles, counting can't show that these are common.
const filler_words: Set<Text> = Set.of([
  "a", "an", "and", "are", "as", "at", "be", "been", "but", "by", "for", "from", "had", "has",
  "have", "he", "his", "in", "is", "it", "not", "of", "on", "or", "that", "the", "their", "they",
  "this", "to", "was", "were", "which", "who", "will", "with",
])

const filler_discount = 0.1

// Unicode counts these as letters in their own right, so normalizing doesn't take them apart.
const ligatures: Map<Char, Text> = Map.of_pairs([
  ('æ', "ae"),
  ('œ', "oe"),
  ('ꜳ', "aa"),
  ('ꜵ', "ao"),
  ('ꜷ', "au"),
  ('ꜹ', "av"),
  ('ꜽ', "ay"),
  ('ꝏ', "oo"),
  ('ꜩ', "tz"),
  ('ᵫ', "ue"),
  ('ꝡ', "vy"),
])

pub type Weight = Int where 1 <= it <= unit
pub type Terms = Map<Text, Weight>

// Weights each word by how often the text uses it. Each repeat adds less than the one before.
pub fn of(text: Str) -> Terms {
  var counts = Map<Text, Int>()
  for word in words_in(text) { counts.increment(word) }

  scaled_to_unit(counts.map((word, count) => (word, 1.0 + F64(count).ln())))
}

// A scrap, such as "of the", has only filler words, so it isn't about anything.
pub spec fn is_scrap(terms: Terms) -> Bool {
  every word, _ in terms { filler_words.has(word) }
}

// Multiplies each weight by its word's rarity. There's a count for each word, in the same order.
// A scrap is left with no words, so it scores 0.
pub fn weighted_by_rarity(terms: Terms, articles_with_word: [Int], articles: Int) -> Terms {
  require articles_with_word.size == terms.size
  claim if is_scrap(terms) { result.is_empty() }

  // With no other word to outweigh them, scaling would undo the filler words' discount.
  if terms.all((word, _) => filler_words.has(word)) { return Terms() }

  var strengths = List<(Text, F64)>()
  for word, weight in terms {
    count = articles_with_word[strengths.size]
    strengths.push((word, F64(weight) * rarity(word, count, articles)))
  }

  scaled_to_unit(strengths)
}

// The inverse document frequency of a word. It's nearly 0 for one that's in every article.
pub fn rarity(word: Str, articles_with_word: Int, articles: Int) -> F64 {
  require 0 <= articles_with_word <= articles

  counted = ((F64(articles) + 1.0) / (F64(articles_with_word) + 0.5)).ln()
  if filler_words.has(word) { counted * filler_discount } else { counted }
}

// Leaves out the words that are too faint to register.
fn scaled_to_unit(strengths: [(Text, F64)]) -> Terms {
  length = strengths.sum(((_, strength)) => strength * strength).sqrt()
  var terms = Terms()
  for (word, strength) in strengths {
    weight = (strength / length * F64(unit)).floor().to_int(0, unit)
      else panic("no part is longer than the whole")
    if weight > 0 { terms[word] = weight }
  }

  terms
}

// It splits before normalizing, which would turn "™" into letters and "½" into digits. It splits
// again afterward, because a few letters stand for a phrase.
fn words_in(text: Str) -> List<Text> {
  runs_in(text)
    .flat_map(run => runs_in(in_plain_letters(run)))
    .filter(word => word.size <= max_word_size)
}

// Returns each run of letters and digits, with the accents and soft hyphens that are in it.
fn runs_in(text: Str) -> List<Text> {
  var runs = List<Text>(), run = ""
  for c in "{text} ".chars {
    if starts_word(c) or (not run.is_empty() and continues_word(c)) {
      run.push_char(c)
    } else if not run.is_empty() {
      runs.push(replace(edit run, ""))
    }
  }

  runs
}

// A letter number is a Roman numeral, such as "Ⅻ".
fn starts_word(c: Char) -> Bool {
  (unicode.is_letter(c) and c != letter_apostrophe)
    or unicode.is_digit(c)
    or unicode.category(c) is :letter_number
}

fn continues_word(c: Char) -> Bool {
  is_accent(c) or (unicode.is_default_ignorable(c) and c != zero_width_space)
}

fn is_accent(c: Char) -> Bool { unicode.category(c) is :nonspacing_mark | :spacing_mark }

// Takes away case, soft hyphens and old typography, such as the long s and ligatures. Accents come
// off their letters first, and go back on last.
fn in_plain_letters(text: Str) -> Text {
  var plain = ""
  for c in unicode.fold_full(unicode.nfkd(text)).chars {
    if unicode.is_default_ignorable(c) { continue }
    if ligatures.get(c) is some(letters) { plain.add(letters) } else { plain.push_char(c) }
  }

  unicode.nfc(with_plain_accents(plain))
}

// Drops an i's dot, and writes old German type's umlaut as today's. The text is in lower case, with
// each accent after its letter.
fn with_plain_accents(text: Str) -> Text {
  var plain = "", letter = ' '
  for c in text.chars {
    if not is_accent(c) { letter = c }
    if c == dot_above and letter == 'i' { continue }
    plain.push_char(if c == small_e_above and letter is 'a' | 'o' | 'u' { umlaut } else { c })
  }

  plain
}
