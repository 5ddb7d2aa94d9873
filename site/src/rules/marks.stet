// The marks that a curator adds to a name. They're called the same here and in README.md:
//
// - A hedge says that an identification is certain only as far as the words before it.
// - A doubt is a hedge that questions a name, as "cf." does. The rest, such as "sp.", are only
//   broad.
// - A mark of a new name, such as "sp. nov.", is no hedge, though it has a hedge's word in it.
import unicode

const doubts: List<Text> = ["cf", "aff", "?"]

const broad_hedges: List<Text> = [
  "indet", "indeterminate", "undetermined", "unidentified", "incertae", "gen", "sp", "spp",
]

const hedges = broad_hedges + doubts

const new_name_marks: List<List<Text>> = [
  ["sp", "nov"],
  ["n", "sp"],
  ["gen", "nov"],
  ["n", "gen"],
  ["gen", "et", "sp", "nov"],
]

const punctuation = ascii_set(".()")
const openings = ascii_set(" ([\{")

// The text is in lower case, and `start` is where it is in the identification.
data Word { start: Int, text: Text, marks_new_name: Bool = false }

// Words are split in two ways, and neither would do for the other's job.
//
// `strict_words` finds where the certain part of a name ends. Only spaces, full stops and round
// brackets part them, so "Aus sp-bus" and "Aus [cf.]" stay whole names. A question mark doubts all
// that it's joined to, so "Aus bus?" is "aus" and "?", and only Aus is certain.
fn strict_words(text: Str) -> List<Word> {
  claim if text.has('?') {
    any word in result { word.text == "?" and not word.marks_new_name }
  }

  proof is_in_a_part(text, '?')
  var words = List<Word>(), start = 0
  for joined in text.split(' ') {
    invariant every word in words { not word.marks_new_name }
    invariant if text.has('?') {
      (any word in words { word.text == "?" }) or (any part in _rest.remaining() { part.has('?') })
    }

    if joined.has('?') {
      words.push(Word { start, text: "?" })
      start += joined.size + 1
      continue
    }

    for word in joined.split_in(punctuation) {
      if not word.is_empty() { words.push(Word { start, text: word.lower_ascii() }) }
      start += word.size + 1
    }
  }

  flag_new_name_marks(edit words)
  words
}

// `loose_words` finds which name a doubt is about, so that a doubted group is refused however it's
// written. Any punctuation parts them, as in "Aus [cf.]", and a question mark is a word by itself,
// so "Aus?" still has its "aus".
fn loose_words(text: Str) -> List<Word> {
  var words = List<Word>(), start = 0
  for (at, letter) in unicode.char_indices("{text} ") {
    if unicode.is_word_char(letter) { continue }
    if start < at {
      words.push(Word { start, text: text[start..at].lower_ascii() })
    }

    if letter == '?' { words.push(Word { start: at, text: "?" }) }
    start = at + letter.utf8_size()
  }

  words
}

proof fn is_in_a_part(text: [u8], byte: u8) {
  require byte != ' '
  claim if text.has(byte) {
    any part in text.parts(' ') { part.has(byte) }
  }

  (first, after) = text.cut(' ')
  if after is some(rest) { is_in_a_part(rest, byte) }
}

fn flag_new_name_marks(edit words: List<Word>) {
  claim words.size == old words.size
  claim every at, word in old words {
    if word.text == "?" { words[at] == word }
  }

  texts: List<Text> = words.map(word => word.text)
  var at = 0
  while at < words.size {
    size = new_name_marks.first_where(mark => texts[at..].starts_with(mark))?.size else 0
    for edit word in words[at..at + size] { word.marks_new_name = true }
    at += max(size, 1)
  }
}

// The words in lower case, without the marks of a new name, wherever those are.
pub fn plain_words(text: Str) -> List<Text> {
  strict_words(text).filter(word => not word.marks_new_name).map(word => word.text)
}

pub fn has_hedge(text: Str) -> Bool {
  claim if text.has('?') { result }

  strict_words(text).any(word => not word.marks_new_name and hedges.has(word.text))
}

pub fn has_doubt(text: Str) -> Bool {
  claim if result { has_hedge(text) }

  strict_words(text).any(word => not word.marks_new_name and doubts.has(word.text))
}

// With nothing after it, a doubt can only be about the name before it.
pub fn ends_in_doubt(text: Str) -> Bool { doubts.has(plain_words(text).last() else return false) }

// The part of an identification that's certain, and whether a hedge follows it.
pub data Certain { name: Text, is_hedged: Bool }

// Marks of a new name are ignored at the end, and are hedges anywhere else.
pub fn certain_part(text: Str) -> Certain {
  claim if has_hedge(text) or text.has('?') { result.is_hedged }

  words = strict_words(text)
  end = (words.find_last_where(word => not word.marks_new_name) else -1) + 1
  hedge = words[..end].find_where(word => word.marks_new_name or hedges.has(word.text))
  mark = words.get(hedge else end) else return Certain { name: text, is_hedged: false }
  Certain { name: name_before(mark, text), is_hedged: hedge is not none }
}

// A bracket that's still open belongs to the mark.
fn name_before(mark: Word, text: Str) -> Str {
  before = text[..mark.start]
  (outside, inside) = before.cut_last('(')
  (if inside?.has(')') == false { outside } else { before }).trim()
}

// The name that's followed by nothing but marks, if the first of them is a doubt. That's "Aus"
// in "Aus (?) sp.", and none in "Aus sp.?" or "Aus ? bus". Spaces and brackets make no difference.
pub fn doubted_name(text: Str) -> Str? {
  words = loose_words(text)
  marks = words[(words.find_last_where(word => not is_in_a_mark(word.text)) else -1) + 1..]
  first = try marks.first_where(word => hedges.has(word.text))
  if not doubts.has(first.text) { return none }

  // A name keeps what closes it, as in "Ostrea (Lopha)".
  before = text[..first.start]
  (letters, gap) = unicode.split_suffix_where(before, it => not unicode.is_word_char(it))
  name = text[..letters.size + (gap.bytes.find_in(openings) else gap.size)]
  if has_hedge(name) { none } else { name }
}

// Whether the doubt falls on one of this name's own words. So "cf. Aus bus" and "Aus (?)" cast
// doubt on Aus, but "Aus cf. bus" and "Cus?" don't.
pub fn casts_doubt_on(text: Str, name: Str) -> Bool {
  doubted = words_as_far_as_doubt(text) else return false
  not doubted.is_empty() and name_words(name).starts_with(doubted)
}

fn words_as_far_as_doubt(text: Str) -> List<Text>? {
  if doubted_name(text) is some(name) { return name_words(name) }
  if not has_doubt(text) { return none }
  (words, certain) = (name_words(text), name_words(certain_part(text).name))
  if certain.size < words.size { words[..certain.size + 1].list() } else { none }
}

fn name_words(text: Str) -> List<Text> {
  loose_words(unicode.name_key(text)).map(word => word.text).filter(word => not hedges.has(word))
}

// "Incertae sedis" is the one hedge with a second word.
fn is_in_a_mark(word: Str) -> Bool {
  hedges.has(word) or word == "sedis" or new_name_marks.any(mark => mark.has(word))
}
