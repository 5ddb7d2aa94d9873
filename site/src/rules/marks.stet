// The marks that a curator adds to a name, such as "cf." and "indet.".

// Each of these says that the identification is certain only as far as the words before it.
const hedges: List<Text> = [
  "indet", "indeterminate", "undetermined", "unidentified", "incertae", "gen", "sp", "spp", "cf",
  "aff", "?",
]

const punctuation = ascii_set(".()")

// The text is in lower case, and `start` is where it is in the identification.
data Word { start: Int, text: Text }

fn Word.is_hedge(self) -> Bool { hedges.has(@text) }

// Full stops and round brackets part words as spaces do. A question mark puts in doubt all that
// it's joined to, so that becomes the one word "?".
fn words_in(text: Str) -> List<Word> {
  var words = List<Word>(), start = 0
  for joined in text.split(' ') {
    if joined.has('?') {
      words.push(Word { start, text: "?" })
      start += joined.size + 1
      continue
    }

    for word in joined.split_in(punctuation) {
      if not word.is_empty() { words.push(Word { start, text: word.lower_ascii() }) }
      start += word.size + 1
    }
  }

  words
}

// The part of an identification that's certain, and whether a hedge follows it.
pub data Certain { name: Text, is_hedged: Bool }

pub fn certain_part(text: Str) -> Certain {
  hedge = words_in(text).first_where(word => word.is_hedge())
    else return Certain { name: text, is_hedged: false }
  Certain { name: name_before(hedge, text), is_hedged: true }
}

// A bracket that's still open belongs to the mark.
fn name_before(mark: Word, text: Str) -> Str {
  before = text[..mark.start]
  (outside, inside) = before.cut_last('(')
  (if inside?.has(')') == false { outside } else { before }).trim()
}
