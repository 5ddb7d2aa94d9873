import ../test_helpers/descriptions {
  first_appearance, outcomes_of, refused_as_doubtful, refused_as_malformed,
}
import ../test_helpers/sample_studies { study_of }

// Genus and Species.

test "a genus and a species in separate columns are one identification" {
  text = """
    Specimen,Genus,Species,Oldest,Youngest
    S1,Velociraptor,mongoliensis,75,71
    S2,Psittacosaurus,mongoliensis,125,100
    S3,Protoceratops,sp.,75,71
    S4,Velociraptor,,80,75
    S5,Velociraptor,cf. mongoliensis,80,75
    S6,Velociraptor,Velociraptor osmolskae,75,71
    S7,,mongoliensis,75,71
    """
  expect outcomes_of(text) == [
    "S1|Velociraptor mongoliensis|75–71|",
    "S2|Psittacosaurus mongoliensis|125–100|",
    "S3|Protoceratops indet.|75–71|",
    "S4|Velociraptor indet.|80–75|",
    "S5|Velociraptor indet.|80–75|",
    "S6|Velociraptor osmolskae|75–71|",
    "8: The genus is missing.",
  ]
}

test "a Species column with no Genus has the whole name" {
  expect outcomes_of("Specimen,Species,Oldest,Youngest\nS8,Velociraptor mongoliensis,75,71")
    == ["S8|Velociraptor mongoliensis|75–71|"]
}

test whole_name {
  "Aus", "aus bus"   => "aus bus"
  "AUS", "Aus bus"   => "Aus bus"
  "Aus", "Aus"       => "Aus"
  "aus", "aus"       => "aus"
  "Aus", "aus"       => "Aus aus"
  "Aus", "Australis" => "Aus Australis"
  "Aus?", "Aus bus"  => "Aus? Aus bus"
}

test "a Species cell that stands for a blank doesn't make a species" {
  species = each("NA", "-")
  expect outcomes_of("Specimen,Genus,Species,Oldest,Youngest\nA,Allosaurus,{species},9,8")
    == [refused_as_malformed("Allosaurus {species}", line: 2)]
}

test "a Species cell of just a question mark doesn't doubt the genus" {
  text = """
    Specimen,Genus,Species,Oldest,Youngest
    A,Allosaurus,,9,8
    B,Allosaurus,?,9,8
    C,Allosaurus,cf.,9,8
    D,Allosaurus (?),?,9,8
    """
  expect outcomes_of(text) == [
    "A|Allosaurus indet.|9–8|",
    "B|Allosaurus indet.|9–8|",
    refused_as_doubtful("Allosaurus cf.", line: 4),
    refused_as_doubtful("Allosaurus (?) ?", line: 5),
  ]
}

// A hedge or a doubt in another column.

test "an accepted name is used, unless the find was identified with doubt" {
  text = """
    occurrence_no,identified_name,accepted_name,genus,max_ma,min_ma
    1,Allosaurus cf. fragilis,Allosaurus fragilis,Allosaurus,161,157
    2,Antrodemus valens,Allosaurus fragilis,Allosaurus,155,150
    3,cf. Allosaurus fragilis,Allosaurus fragilis,Allosaurus,165,160
    4,Allosaurus n. sp. europaeus,Allosaurus europaeus,Allosaurus,152,148
    """
  expect first_appearance(study_of(text), "Allosaurus fragilis") == "155–150"
  expect outcomes_of(text) == [
    "1|Allosaurus indet.|161–157|",
    "2|Allosaurus fragilis|155–150|",
    "4: “cf. Allosaurus fragilis” is doubtful. Name a wider group that it surely belongs to.",
    "4|Allosaurus europaeus|152–148|",
  ]
}

test "a doubtful find doesn't date a species, whichever column has the doubt" {
  text = each(
    "Identified\u{a0}as,Species,Oldest,Youngest\nAus cf. bus,Aus bus,9,8",
    "Identification,Identification,Oldest,Youngest\nAus bus,Aus cf. bus,9,8",
    "Taxon,Genus,Oldest,Youngest\nAus bus,cf. Aus,9,8",
    "Genus,Qualifier,Species,Oldest,Youngest\nAus,cf.,bus,9,8",
  )
  expect first_appearance(study_of(text), "Aus bus") is none
}

test "a column's hedge is still read beside a name that could make no species" {
  expect outcomes_of("Taxon,Name,Max,Min\nAllosaurus sp1,Allosaurus sp.,9,8")
    == ["Find 1|Allosaurus indet.|9–8|"]
}

test "a doubtful find doesn't date a group, whichever column has the doubt" {
  (columns, doubt) = each(
    ("Taxon,Name,Max,Min\nTetrapoda,Tetrapoda (?)", "Tetrapoda (?)"),
    ("Taxon,Genus,Max,Min\nAllosaurus sp.,cf. Allosaurus", "cf. Allosaurus"),
    ("Taxon,Name,Genus,Max,Min\nAus bus,Aus sp.,Aus?", "Aus?"),
    ("Taxon,Genus,Max,Min\nOstrea (Lopha),Ostrea?", "Ostrea?"),
    ("Taxon,Qualifier,Max,Min\nTetrapoda,?", "?"),
  )
  expect outcomes_of("{columns},9,8") == [refused_as_doubtful(doubt, line: 2)]
}

test "a group keeps a find whose other columns only doubt something narrower" {
  columns = each(
    "Taxon,Genus,Species,Max,Min\nAus indet.,?,?",
    "Taxon,Genus,Species,Max,Min\nAus,Aus,?",
    "Taxon,Genus,Max,Min\nAus,Bus?",
    "Taxon,Name,Qualifier,Max,Min\nAus,,",
    "Taxon,Qualifier,Max,Min\nAus,cf. bus",
    "Taxon,Qualifier,Max,Min\nAus,sp.?",
    "Taxon,Qualifier,Max,Min\nAus cf. bus,cf.",
  )
  expect outcomes_of("{columns},9,8") == ["Find 1|Aus indet.|9–8|"]
}
