// The marks that a curator adds to a name, such as "cf.", "indet." and "sp. nov.".
import unicode

// Each of these says that the identification is certain only as far as the words before it.
const hedges: List<Text> = [
  "indet", "indeterminate", "undetermined", "unidentified", "incertae", "gen", "sp", "spp", "cf",
  "aff", "?",
]

// These say that a name is new, and not that it's in doubt, though each has a hedge's word in it.
const novelties: List<List<Text>> = [
  ["sp", "nov"],
  ["n", "sp"],
  ["gen", "nov"],
  ["n", "gen"],
  ["gen", "et", "sp", "nov"],
]

const punctuation = ascii_set(".()")
const openings = ascii_set(" ([\{")

// The text is in lower case, and `start` is where it is in the identification.
data Word { start: Int, text: Text, is_novelty: Bool = false }

// Full stops and round brackets part words as spaces do. A question mark puts in doubt all that
// it's joined to, so that becomes the one word "?".
fn words_in(text: Str) -> List<Word> {
  claim if text.has('?') {
    any word in result { word.text == "?" and not word.is_novelty }
  }

  proof is_in_a_part(text, '?')
  var words = List<Word>(), start = 0
  for joined in text.split(' ') {
    invariant every word in words { not word.is_novelty }
    invariant if text.has('?') {
      (any word in words { word.text == "?" }) or (any part in _rest.remaining() { part.has('?') })
    }

    if joined.has('?') {
      words.push(Word { start, text: "?" })
      start += joined.size + 1
      continue
    }

    for word in joined.split_in(punctuation) {
      if not word.is_empty() { words.push(Word { start, text: word.lower_ascii() }) }
      start += word.size + 1
    }
  }

  flag_novelties(edit words)
  words
}

proof fn is_in_a_part(text: [u8], byte: u8) {
  require byte != ' '
  claim if text.has(byte) {
    any part in text.parts(' ') { part.has(byte) }
  }

  (first, after) = text.cut(' ')
  if after is some(rest) { is_in_a_part(rest, byte) }
}

fn flag_novelties(edit words: List<Word>) {
  claim words.size == old words.size
  claim every at, word in old words {
    if word.text == "?" { words[at] == word }
  }

  texts: List<Text> = words.map(word => word.text)
  var at = 0
  while at < words.size {
    size = novelties.first_where(mark => texts[at..].starts_with(mark))?.size else 0
    for edit word in words[at..at + size] { word.is_novelty = true }
    at += max(size, 1)
  }
}

// The words in lower case, without the marks of a new name, wherever those are.
pub fn plain_words(text: Str) -> List<Text> {
  words_in(text).filter(word => not word.is_novelty).map(word => word.text)
}

pub fn has_hedge(text: Str) -> Bool {
  claim if text.has('?') { result }

  words_in(text).any(word => not word.is_novelty and hedges.has(word.text))
}

// Whether a name is offered with doubt. One with "sp." or "indet." is only broad.
pub fn is_tentative(text: Str) -> Bool {
  claim if result { has_hedge(text) }

  words_in(text).any(word => not word.is_novelty and is_doubt(word.text))
}

// With nothing after it, such a mark can only be about the name before it.
pub fn ends_in_doubt(text: Str) -> Bool { is_doubt(plain_words(text).last() else return false) }

fn is_doubt(word: Str) -> Bool { word is "cf" | "aff" | "?" }

// The part of an identification that's certain, and whether a hedge follows it.
pub data Certain { name: Text, is_hedged: Bool }

// Marks of a new name are ignored at the end, and are hedges anywhere else.
pub fn certain_part(text: Str) -> Certain {
  claim if has_hedge(text) or text.has('?') { result.is_hedged }

  words = words_in(text)
  end = (words.find_last_where(word => not word.is_novelty) else -1) + 1
  hedge = words[..end].find_where(word => word.is_novelty or hedges.has(word.text))
  mark = words.get(hedge else end) else return Certain { name: text, is_hedged: false }
  Certain { name: name_before(mark, text), is_hedged: hedge is not none }
}

// A bracket that's still open belongs to the mark.
fn name_before(mark: Word, text: Str) -> Str {
  before = text[..mark.start]
  (outside, inside) = before.cut_last('(')
  (if inside?.has(')') == false { outside } else { before }).trim()
}

// The name that's followed by nothing but marks, if the first of them is one of doubt. That's "Aus"
// in "Aus (?) sp.", and none in "Aus sp.?" or "Aus ? bus". Spaces and brackets make no difference.
pub fn doubted_name(text: Str) -> Str? {
  words = loose_words(text)
  marks = words[(words.find_last_where(word => not is_in_a_mark(word.text)) else -1) + 1..]
  first = try marks.first_where(word => hedges.has(word.text))
  if not is_doubt(first.text) { return none }

  // A name keeps what closes it, as in "Ostrea (Lopha)".
  before = text[..first.start]
  (letters, gap) = unicode.split_suffix_where(before, it => not unicode.is_word_char(it))
  name = text[..letters.size + (gap.bytes.find_in(openings) else gap.size)]
  if has_hedge(name) { none } else { name }
}

// Whether the doubt falls on one of this name's own words. So "cf. Aus bus" and "Aus (?)" cast
// doubt on Aus, but "Aus cf. bus" and "Cus?" don't.
pub fn casts_doubt_on(text: Str, name: Str) -> Bool {
  doubted = words_as_far_as_doubt(text) else return false
  not doubted.is_empty() and name_words(name).starts_with(doubted)
}

fn words_as_far_as_doubt(text: Str) -> List<Text>? {
  if doubted_name(text) is some(name) { return name_words(name) }
  if not is_tentative(text) { return none }
  (words, certain) = (name_words(text), name_words(certain_part(text).name))
  if certain.size < words.size { words[..certain.size + 1].list() } else { none }
}

fn name_words(text: Str) -> List<Text> {
  loose_words(unicode.name_key(text)).map(word => word.text).filter(word => not hedges.has(word))
}

// Any punctuation parts these words, and a question mark is one by itself.
fn loose_words(text: Str) -> List<Word> {
  var words = List<Word>(), start = 0
  for (at, letter) in unicode.char_indices("{text} ") {
    if unicode.is_word_char(letter) { continue }
    if start < at {
      words.push(Word { start, text: text[start..at].lower_ascii() })
    }

    if letter == '?' { words.push(Word { start: at, text: "?" }) }
    start = at + letter.utf8_size()
  }

  words
}

// "Incertae sedis" is the one hedge with a second word.
fn is_in_a_mark(word: Str) -> Bool {
  hedges.has(word) or word == "sedis" or novelties.any(mark => mark.has(word))
}
