// Works out which taxon an identification names, such as the group Allosaurus for "Allosaurus sp.".
import unicode
import ./branches { is_placeholder }
import ./finds { Rank, Taxon }
import ./marks { certain_part, doubted_name, ends_in_doubt, has_hedge }
import ./mistakes { Mistake }
import ./spacing { tidy_spaces }

// Taxa, by `unicode.name_key`.
pub type Known = Map<Text, Taxon>

// With a hedge, it's a group, and no doubt is about a group. With none, it's just the
// taxon that's named. Whatever the study's taxa are called, it's a species only if what's written
// is a species' name.
pub spec fn is_taxon_of(taxon: Taxon, written: Str, known: Known) -> Bool {
  text = tidy_spaces(written)
  part = certain_part(text)
  (if has_hedge(text) or text.has('?') { taxon.rank == :group })
    and not doubts_a_group(text, known)
    and (if part.is_hedged {
      taxon.rank == :group
    } else {
      taxon == (known.get(unicode.name_key(part.name))
        else Taxon { name: part.name, rank: rank_of(part.name) })
    })
    and is_known_or_plain(taxon, known)
    and (if taxon.rank == :species { rank_of(part.name) == :species })
}

// A new taxon has the rank that its name alone would give it. So no find makes a group that would
// take a species' finds, or a species that would take a group's. A new species is written as one.
pub spec fn is_known_or_plain(taxon: Taxon, known: Known) -> Bool {
  (taxon.rank == rank_of(taxon.name) and (taxon.rank == :group or has_epithet(taxon.name)))
    or (any _, it in known { it == taxon })
}

// "Tetrapoda indet.", "Eusthenopteron sp." and "Eusthenopteron cf. foordi" are all of a group.
pub fn identify(written: Str, known: Known) -> Taxon {
  claim if succeeds { is_taxon_of(result, written, known) }

  // A name with no hedge is read, unless it only stands in for one, is a group's name that
  // has been given to a species, or is new and like "Tetrapoda [cf.]" or "Allosaurus sp1".
  claim if certain_part(tidy_spaces(written)) returns part {
    if not part.is_hedged and not part.name.is_empty() and not is_placeholder(part.name) {
      succeeds
        or (rank_of(part.name) == :group
          and known.get(unicode.name_key(part.name))?.rank == :species)
        or (not known.has(unicode.name_key(part.name))
          and (doubts_a_group(tidy_spaces(written), known)
            or (rank_of(part.name) == :species and not has_epithet(part.name))))
    }
  }

  taxon = taxon_written(written, known)
  is_informal = taxon.rank == :species and not has_epithet(taxon.name)
  if is_informal and not known.any((_, it) => it == taxon) {
    fail Mistake {
      message: "“{taxon.name}” isn’t written as a species’ name. Write a species as “Allosaurus fragilis”, and a broader find as “Allosaurus sp.”",
    }
  }

  taxon
}

// The taxon that an identification names, whether or not a find may add it to the study.
fn taxon_written(written: Str, known: Known) -> Taxon {
  text = tidy_spaces(written)
  if text.is_empty() { fail Mistake { message: "The identification is missing." } }
  certain = certain_part(text)
  if certain.name.is_empty() or doubts_a_group(text, known) { fail doubtful(text) }

  taxon = taxon_named(certain.name, known)
  if taxon.rank == :group { return taxon }
  if rank_of(certain.name) == :group {
    fail Mistake {
      message: "“{certain.name}” is a group’s name, but the study has a species called that. Give that species its full name first.",
    }
  }

  if not certain.is_hedged { return taxon }

  // A group that had a species' name would go on to take the finds of that species.
  genus = certain.name.cut(' ').0
  if ends_in_doubt(text) { return group_named(genus, known) }
  if known.has(unicode.name_key(taxon.name)) { fail not_a_group(taxon) }
  fail Mistake {
    message: "“{taxon.name}” could be a species’ name. If it is, write “{genus} sp.” If it’s a group’s, add it with New group first.",
  }
}

// As in "Tetrapoda (?)". Nothing says what wider group such a find is surely of.
pub fn doubts_a_group(text: Str, known: Known) -> Bool {
  name = doubted_name(text) else return false

  // The study may have a taxon whose whole name is "Tetrapoda [cf.]".
  certain = certain_part(text)
  if not certain.is_hedged and known.has(unicode.name_key(certain.name)) { return false }
  rank_of(name) == :group or known.get(unicode.name_key(name))?.rank == :group
}

pub fn is_species(written: Str, known: Known) -> Bool {
  taxon = taxon_written(written, known) catch Mistake(_) { return false }
  taxon.rank == :species
}

// A new name of two words or more is a species', unless it's only a genus and a subgenus.
pub fn rank_of(name: Str) -> Rank {
  claim if not name.has(' ') { result == :group }
  claim if name.has(' ') and not name.ends_with(")") { result == :species }

  if name.has(' ') and not is_subgenus(name) { :species } else { :group }
}

// As in "Ostrea (Lopha)".
pub fn is_subgenus(name: Str) -> Bool {
  rest = name.cut(' ').1 else return false
  rest.starts_with("(") and rest.ends_with(")") and not rest.has(' ')
}

// The epithet is a species' own word, after its genus and any subgenus. It's all letters, apart
// from hyphens between them, and has capitals only if the whole name is in capitals.
pub fn has_epithet(name: Str) -> Bool {
  words = name.split(' ').list()
  has_subgenus = words.size > 1 and is_subgenus("{words[0]} {words[1]}")
  epithet = words.get(if has_subgenus { 2 } else { 1 }) else return false
  parts = unicode.split_where(epithet, it => it is '-' | '\u{2010}' | '\u{2011}')
  parts.all(part => is_letters(part))
    and not (epithet.chars.any(unicode.is_upper) and name.chars.any(unicode.is_lower))
}

// An accent may be a character of its own, after its letter.
fn is_letters(text: Str) -> Bool {
  (letters, rest) = unicode.split_prefix_where(text, unicode.is_letter)
  not letters.is_empty()
    and rest.chars.all(it => unicode.is_letter(it) or unicode.mark_category(it) is not none)
}

pub fn taxon_named(name: Str, known: Known) -> Taxon {
  check_name(name)
  known.get(unicode.name_key(name)) else Taxon { name, rank: rank_of(name) }
}

pub fn group_named(name: Str, known: Known) -> Taxon {
  claim if succeeds { result.rank == :group }

  check_name(name)
  taxon = known.get(unicode.name_key(name)) else return Taxon { name, rank: :group }
  if taxon.rank == :species { fail not_a_group(taxon) }
  taxon
}

pub fn doubtful(text: Str) -> Mistake {
  Mistake { message: "“{text}” is doubtful. Name a wider group that it surely belongs to." }
}

fn not_a_group(taxon: Taxon) -> Mistake {
  Mistake { message: "{taxon.name} is a species, not a group." }
}

fn check_name(name: Str) {
  if is_placeholder(name) {
    fail Mistake { message: "“{name}” only stands in for a name. Give that group a real one." }
  }
}
