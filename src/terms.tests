test "words are runs of letters and digits, in any case or typography" {
  expect words_in("FIRE! At the mill,\t1871.") == ["fire", "at", "the", "mill", "1871"]
  expect words_in("Congreſs ﬁnds rail\u{ad}way") == ["congress", "finds", "railway"]
  expect words_in("Cafe\u{301} CAFÉ हिन्दी") == ["café", "café", "हिन्दी"]
  expect words_in("{"a".repeat(64)} {"b".repeat(65)}") == ["a".repeat(64)]
  expect words_in("Louis Ⅻ, Mʳ Pitt, 1ˢᵗ") == ["louis", "xii", "mr", "pitt", "1st"]
  expect words_in("— * —").is_empty()
}

// No plane above these has punctuation, symbols or spaces.
fn every_char() -> List<Char> {
  List.filled_by(0x20000, code => u32(code)).filter_map(Char.of)
}

test "every symbol, punctuation mark and space ends a word, and adds nothing to the next" {
  for c in every_char() {
    label = unicode.category(c).label
    if not (label[0] is 'P' | 'S' | 'Z' or label == "No" or c == '\u{200b}') { continue }
    expect words_in("fire{c}mill") == ["fire", "mill"]
    expect words_in(unicode.nfd("1{c}2")) == ["1", "2"]
  }
}

test "no character puts a space or a comma in a word, which would break a MATCH line" {
  for c in every_char() {
    expect words_in("a{c}b").all(word => not word.has(' ') and not word.has(','))
  }
}

test "every letter gives the same words as its lower case" {
  for c in every_char() {
    lower = unicode.lower_char(c)
    if lower != c { expect words_in("a{c}b") == words_in("a{lower}b") }
  }
}

test "an apostrophe ends a word in the same way, whichever character it is" {
  before = each("", "o", "É", "1", "i\u{ad}", "\u{2bc}")
  after = each("", "clock", "\u{301}a", "\u{364}", "\u{ad}s")
  apostrophe = each('’', '\u{2bc}')
  expect words_in("{before}{apostrophe}{after}") == words_in("{before}'{after}")
  expect words_in("ŉ") == words_in("'n")
}

// Each accent is tried on each letter, right after it, after a soft hyphen, and with a dot below.
test "an i's dot is ignored, a small e on a, o or u is an umlaut, and every other accent counts" {
  for letter in "abcdefghijklmnopqrstuvwxyzıöαи".chars {
    for accent in every_char()[0x300..0x370] {
      // Unicode makes one of these invisible, and another a Greek letter.
      if accent is '\u{34f}' | '\u{345}' { continue }
      typed = match (letter, accent) {
        ('i', '\u{307}') => ""
        ('a' | 'o' | 'u' | 'ö', '\u{364}') => "\u{308}"
        else => "{accent}"
      }

      for (between, kept) in [("", ""), ("\u{ad}", ""), ("\u{323}", "\u{323}")] {
        word = unicode.nfc("{letter}{kept}{typed}n")
        expect words_in("{letter}{between}{accent}n") == [word]
        expect words_in(unicode.nfc("{letter}{between}{accent}n")) == [word]
      }
    }
  }
}

// Parts of a word as a printer or a scanner may give them, and as a reader would type them.
const spellings: List<(Text, Text)> = [
  ("a", "a"),
  ("E", "e"),
  ("é", "é"),
  ("\u{301}", "\u{301}"),
  ("\u{ad}", ""),
  ("ſ", "s"),
  ("ß", "ss"),
  ("ﬀ", "ff"),
  ("ﬁ", "fi"),
  ("ﬂ", "fl"),
  ("ﬃ", "ffi"),
  ("ﬄ", "ffl"),
  ("ﬅ", "st"),
  ("ﬆ", "st"),
  ("İ", "i"),
  ("I\u{307}", "i"),
  ("ﬁ\u{307}", "fi"),
  ("A\u{364}", "ä"),
  ("O\u{364}", "ö"),
  ("U\u{364}", "ü"),
  ("ꜷ\u{364}", "aü"),
  ("æ\u{364}", "ae\u{364}"),
  ("ĳ", "ij"),
  ("Ĳ", "ij"),
  ("æ", "ae"),
  ("Æ", "ae"),
  ("ǽ", "aé"),
  ("Ǣ", "aē"),
  ("œ", "oe"),
  ("Œ", "oe"),
  ("ꜳ", "aa"),
  ("Ꜵ", "ao"),
  ("ꜷ", "au"),
  ("ꜹ", "av"),
  ("ꜽ", "ay"),
  ("ꝏ", "oo"),
  ("ꜩ", "tz"),
  ("ᵫ", "ue"),
  ("ꝡ", "vy"),
]

test "however a word is printed, it's the word that a reader would type" {
  for (first, typed_first) in spellings {
    for (second, typed_second) in spellings {
      expect words_in("e{first}{second}") == [unicode.nfc("e{typed_first}{typed_second}")]
    }
  }
}

test "a repeated word weighs more, but less than in proportion" {
  expect of("fire") == Terms.of_pairs([("fire", 10_000)])
  expect of("fire mill") == Terms.of_pairs([("fire", 7_071), ("mill", 7_071)])
  expect of("fire mill fire") == Terms.of_pairs([("fire", 8_610), ("mill", 5_085)])
  expect of("...").is_empty()
}

test "a rare word outweighs a common one" {
  weighted = weighted_by_rarity(of("town town town cholera"), [990, 3], 1_000)
  expect weighted == Terms.of_pairs([("town", 39), ("cholera", 9_999)])
}

test "filler words weigh nothing alone, but one other word is enough, however common" {
  for word in filler_words {
    expect weighted_by_rarity(of("{word.upper_ascii()}."), [1], 1_000).is_empty()
    expect weighted_by_rarity(of("{word} town"), [1, 1_000_000], 1_000_000).has(word)
  }

  expect weighted_by_rarity(of(filler_words.keys().join(" ")), filler_words.map(_ => 1), 9)
    .is_empty()
}

test "even a word that's in every article has some rarity" {
  articles = each(0, 1, 2, 1_000_000_000)
  expect rarity(each("the", "town"), articles, articles) > 0.0
}

test "any text's weights have unit length, less rounding" (text: Text) {
  weights = of(text).values()
  expect weights.sum(weight => weight * weight) <= unit * unit
  expect weights.is_empty() or weights.sum(weight => (weight + 1) * (weight + 1)) >= unit * unit
}
