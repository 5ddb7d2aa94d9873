// Reads a row's identification when a header gives it several columns, so that a hedge or a doubt
// in one of them isn't lost.
import unicode
import ./identifications { Known, doubtful, identify, is_species, is_subgenus }
import ./marks { casts_doubt_on, certain_part, doubted_name, has_doubt, has_hedge, plain_words }
import ./mistakes { Mistake }
import ./rows { Row }
import ./spacing { tidy_spaces }

pub type NameColumn = whole(Int) | split(genus: Int, species: Int) | qualifier(Int)

pub data NameColumns {
  best: NameColumn,
  // These are read only for the hedges that they may have.
  others: List<NameColumn>,
  // The name that a find was first given, which an accepted name brings up to date.
  identified_name: Int?,
}

pub fn NameColumns.read(self, row: Row, known: Known) -> Text {
  identification = @identification(row, known)
  @check_group(identification, row, known)
  identification
}

fn NameColumns.identification(self, row: Row, known: Known) -> Text {
  // No column hides another's hedge. If any has one, so has what's read, or it isn't a species.
  claim if succeeds and (any it in [@best] + @others { has_hedge(it.text(row)) }) {
    has_hedge(result) or not is_species(result, known)
  }

  identified = tidy_spaces(row.cell(@identified_name))
  if has_doubt(identified) { return identified }

  name = @best.text(row)
  if @best.lacks_genus(row) and not is_species(name, known) {
    fail Mistake { message: "The genus is missing." }
  }

  if @others.is_empty() or not is_species(name, known) { return name }

  // One column mustn't give a species a find that another has only in a group.
  if is_only_a_group(identified, known) { return identified }
  @others.map(other => other.text(row)).first_where(text => has_hedge(text)) else name
}

// Refuses a find of a group that any of its columns puts in doubt.
fn NameColumns.check_group(self, identification: Str, row: Row, known: Known) {
  if @others.is_empty() { return }
  taxon = identify(identification, known)
  if taxon.rank == :species { return }
  for other in [@best] + @others {
    text = other.text(row)

    // A doubt by itself may be about the group, unless the identification shows where it goes. In a
    // column of names, it only says that one isn't known.
    is_bare_doubt =
      other is :qualifier(_) and doubted_name(text) == "" and not has_doubt(identification)
    if is_bare_doubt or casts_doubt_on(text, taxon.name) { fail doubtful(text) }
  }
}

// Here a mark of a new name isn't a hedge, wherever it stands.
fn is_only_a_group(identified: Str, known: Known) -> Bool {
  plain = plain_words(identified).join(" ")
  if plain.is_empty() or (is_species(plain, known) and not is_subgenus(identified)) { return false }
  not is_species(identified, known)
}

fn NameColumn.lacks_genus(self, row: Row) -> Bool {
  self is :split(genus, _) and tidy_spaces(row.cell(genus)).is_empty()
}

fn NameColumn.text(self, row: Row) -> Text {
  match self {
    :whole(at) | :qualifier(at) => tidy_spaces(row.cell(at))
    :split(genus, species) =>
      whole_name(tidy_spaces(row.cell(genus)), tidy_spaces(row.cell(species)))
  }
}

// Puts together a name whose genus and species are written apart.
fn whole_name(genus: Str, species: Str) -> Text {
  // A question mark alone says that the species isn't known, and doesn't doubt the genus.
  if species == "?" and not genus.is_empty() and not has_hedge(genus) { return "{genus} sp.?" }
  if repeats_genus(genus, species) { species } else { "{genus} {species}".trim() }
}

fn repeats_genus(genus: Str, species: Str) -> Bool {
  key = unicode.name_key(species)
  rest = key.strip_prefix(unicode.name_key(genus)) else return false
  if rest.get(0) is some(next) and next is not (' ' | '?' | '(' | '[' | '{') { return false }

  // In Bison bison, only the small letter tells the species' own word from the genus.
  is_small = genus.get(0) is some('A'..='Z') and species.get(0) is some('a'..='z')
  not (is_small and plain_words(certain_part(species).name).size <= 1)
}
