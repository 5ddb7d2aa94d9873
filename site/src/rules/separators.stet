// Guesses what parts the cells of a pasted list.
import csv { Separator }
import unicode
import ./times { time_in }

// The library's guess goes by a header, and a list may have none. So it gives way to a separator
// that parts the ages in more of the first lines that have any words.
pub fn separator_of(text: Str) -> Separator {
  lines = text.replace("\r", "\n").lines().filter(line => line.chars.any(unicode.is_letter))
  sample = lines[..min(lines.size, 20)].map(line => line.replace("\"", ""))
  choices: List<Separator> = [csv.guess_separator(text), '\t', ',', ';']
  choices.max_by(it => sample.count(line => has_two_ages(line, it))) else panic("there are choices")
}

pub fn has_two_ages(line: Str, separator: Separator) -> Bool {
  line.split(separator).list().count(part => time_in(part) is not none) >= 2
}
