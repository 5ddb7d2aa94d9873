// Newick, the bracket notation in which trees are exchanged, as in
// "(Aus_bus,(Cus_dus,Eus_fus))Root;".
import scan
import unicode
import ./branches { Branch, is_placeholder, max_levels, placeholder, tidied }
import ./finds { Taxon }
import ./identifications { Known, group_named, taxon_named }
import ./mistakes { Mistake }
import ./spacing { tidy_spaces }

const punctuation = ascii_set("(),:;[]'")

// Each tree in the text becomes a branch at the top. Branch lengths and support values are skipped.
pub fn read_newick(text: Str, known: Known) -> List<Branch> {
  var reader = Reader { input: scan.new(text, scan.Comments { open: "[", close: "]" }) }
  var tops = List<Branch>()
  while reader.input.skip_to_token() is not none {
    tops.push(reader.branch(known, 1))
    if not reader.input.eat_token(";") and not reader.input.is_at_end() {
      fail reader.expected("the end of the tree")
    }
  }

  tidied(tops)
}

type Reader { input: scan.Scanner, names: Set<Text> = Set(), unnamed: Int = 0 }

fn Reader.branch(edit self, known: Known, level: Int) -> Branch {
  if level > max_levels {
    fail Mistake { message: "A tree can be at most {max_levels} levels deep." }
  }

  if not @input.eat_token("(") {
    name = @label()
    if name.is_empty() { fail @expected("a name") }
    return Branch { taxon: @first_use(taxon_named(name, known)) }
  }

  var members: List<Branch> = [@branch(known, level + 1)]
  while @input.eat_token(",") { members.push(@branch(known, level + 1)) }
  if not @input.eat_token(")") { fail @expected("a comma or a closing bracket") }
  name = @label()
  if name.is_empty() or is_placeholder(name) or name.cut('/').0.to_float() is not none {
    @unnamed += 1
    return Branch { taxon: placeholder(@unnamed), members }
  }

  Branch { taxon: @first_use(group_named(name, known)), members }
}

// Reads a name, which may be empty, and passes over any branch length after it.
fn Reader.label(edit self) -> Text {
  name = if @input.eat_token("'") {
    @quoted()
  } else {
    @input.eat_until_one_of(punctuation).replace("_", " ")
  }

  if @input.eat_token(":") and not is_length(tidy_spaces(@input.eat_until_one_of(punctuation))) {
    fail @expected("only a number after the colon")
  }

  tidy_spaces(name)
}

// R writes "NA" or "NaN" for a length that isn't known.
fn is_length(text: Str) -> Bool { text is "" | "NA" | "NaN" or text.to_float() is not none }

// Inside quotes, a quote is written twice.
fn Reader.quoted(edit self) -> Text {
  var name = ""
  loop {
    name.add(@input.eat_until('\''))
    if not @input.eat("'") { fail @expected("a closing quote") }
    if not @input.eat("'") { return name }
    name.add("'")
  }
}

fn Reader.first_use(edit self, taxon: Taxon) -> Taxon {
  if not @names.add(unicode.name_key(taxon.name)) {
    fail Mistake { message: "{taxon.name} is in the tree twice." }
  }

  taxon
}

fn Reader.expected(self, wanted: Str) -> Mistake {
  place = @input.error(wanted)
  Mistake { message: "Expected {wanted} at line {place.line}, column {place.column}." }
}

pub fn write_newick(tops: [Branch]) -> Text { tops.map(top => "{written(top)};").join("\n") }

fn written(branch: Branch) -> Text {
  name = if is_placeholder(branch.taxon.name) { "" } else { escaped(branch.taxon.name) }
  if branch.members.is_empty() { return name }
  "({branch.members.map(member => written(member)).join(",")}){name}"
}

fn escaped(name: Str) -> Text {
  if name.bytes.find_in(punctuation) is none and not name.has('_') { return name.replace(" ", "_") }
  "'{name.replace("'", "''")}'"
}
