// Reads one find, as a curator writes it.
import ./ages { Span, in_millions }
import ./finds { Find, Taxon }
import ./identifications { Known, identify, is_taxon_of }
import ./mistakes { Mistake }
import ./spacing { tidy_spaces }
import ./times { age_in, time_in }

pub data Entry {
  label: Text = "",
  identification: Text = "",
  oldest: Text = "",
  youngest: Text = "",
  locality: Text = "",
}

pub fn Entry.of(find: Find) -> Entry {
  Entry {
    label: find.label,
    identification: find.taxon.identification(),
    oldest: in_millions(find.age.oldest),
    youngest: in_millions(find.age.youngest),
    locality: find.locality,
  }
}

pub fn Entry.read(self, known: Known) -> Find {
  claim if succeeds { @gives(result, known) }

  @find_of(identify(@identification, known))
}

pub spec fn Entry.gives(self, find: Find, known: Known) -> Bool {
  is_taxon_of(find.taxon, @identification, known) and @gives_ages(find.age)
}

// The range takes in all of the time that's written. It's exact only if both ends are that number,
// so an age that's given by the name of a stage is always a range.
pub spec fn Entry.gives_ages(self, age: Span) -> Bool {
  time_in(@oldest)?.oldest == age.oldest
    and time_in(@youngest)?.youngest == age.youngest
    and (if age.is_exact() {
      age_in(@oldest) == age.oldest and age_in(@youngest) == age.oldest
    })
}

// A saved taxon's name may not read back as that taxon, so it's only read if it has been changed.
pub fn Entry.correct(self, find: Find, known: Known) -> Find {
  claim if succeeds and @identification == find.taxon.identification() {
    result.taxon == find.taxon
  }

  claim if succeeds and @identification != find.taxon.identification() {
    is_taxon_of(result.taxon, @identification, known)
  }

  claim if succeeds { @gives_ages(result.age) and result.label == find.label }

  is_unchanged = @identification == find.taxon.identification()
  corrected = if is_unchanged { @find_of(find.taxon) } else { @read(known) }
  Find { ..corrected, label: find.label }
}

fn Entry.find_of(self, taxon: Taxon) -> Find {
  Find { label: tidy_spaces(@label), taxon, age: @ages(), locality: tidy_spaces(@locality) }
}

fn Entry.ages(self) -> Span {
  claim if succeeds { @gives_ages(result) }
  claim if time_in(@oldest) is some(from) and time_in(@youngest) is some(to) {
    if not @oldest.is_blank() and not @youngest.is_blank() and from.oldest > to.youngest {
      succeeds
    }
  }

  (from, to) = (read_time(@oldest, "oldest"), read_time(@youngest, "youngest"))
  if to.youngest > from.oldest {
    fail Mistake {
      message: "The oldest age, {in_millions(from.oldest)} Ma, is younger than the youngest, {in_millions(to.youngest)} Ma.",
    }
  }

  // A stage and the one before it have only their boundary in common.
  age = Span { oldest: from.oldest, youngest: to.youngest }
  if age.is_exact() and from != to {
    fail Mistake {
      message: "“{@oldest.trim()}” to “{@youngest.trim()}” leaves no range of ages. Put the older one first.",
    }
  }

  age
}

fn read_time(cell: Str, end: Str) -> Span {
  if cell.is_blank() { fail Mistake { message: "The {end} age is missing." } }
  time_in(cell) else fail Mistake {
    message: "“{cell.trim()}” isn’t an age from 0 to 4600 million years, or a stage such as Frasnian.",
  }
}
