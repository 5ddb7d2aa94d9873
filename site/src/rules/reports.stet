// A tree's dates and gaps, for a spreadsheet.
import csv
import ./ages { Length, in_millions }
import ./branches { Tree }
import ./surveys { Survey }

const header: List<Text> = [
  "Taxon", "Rank", "First appears, oldest (Ma)", "First appears, youngest (Ma)",
  "Gap, least (Myr)", "Gap, most (Myr)", "Date rests on",
]

// The total has a row of its own, since it isn't the sum of the others.
pub fn report(tree: Tree, survey: Survey) -> Text {
  var out = csv.Writer.for_people(',')
  out.write_row(header)
  for taxon in tree.taxa() {
    out.write_row([taxon.name, taxon.rank.name] + figures(taxon.name, survey))
  }

  total = survey.total
  title = if survey.is_in_pieces() {
    "{survey.pieces} pieces, with no gaps counted between them"
  } else {
    "Whole tree"
  }

  out.write_row([title, "", "", "", in_millions(total.least), in_millions(total.most), ""])
  out.take_text()
}

fn figures(name: Str, survey: Survey) -> List<Text> {
  reading = survey.readings.get(name) else return ["", "", "", "", ""]
  gap = reading.ghost?.length() else Length {}
  years = [reading.first.oldest, reading.first.youngest, gap.least, gap.most]
  labels = survey.supports_of(name).map(((find, _)) => copy find.label)
  years.map(it => in_millions(it)) + [labels.join("; ")]
}
