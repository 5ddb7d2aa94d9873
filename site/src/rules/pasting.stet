// Reads a list of finds that's pasted from a spreadsheet or a CSV file.
import ./finds { Find }
import ./headers { sections_in }
import ./identifications { is_known_or_plain }
import ./intake { Intake, Line, Outcome }
import ./rows { rows_in }
import ./separators { separator_of }
import ./studies { Study }

// What a whole list would do.
pub data Pasted { lines: List<Line>, has_header_without_labels: Bool }

pub fn read_pasted(text: Str, study: Study) -> Pasted {
  // Whatever is pasted, in whatever order, no line changes the rank that a later one is read with.
  claim if study.known_taxa() returns known {
    every line in result.lines {
      if line.outcome.find_read() is some(find) { is_known_or_plain(find.taxon, known) }
    }
  }

  // A saved find is lost only to a later one with its label, so none goes without being named.
  claim every line in result.lines { line.outcome.is_true_of(study.finds) }

  sections = sections_in(rows_in(text, separator_of(text)))
  var intake = Intake(study), lines = List<Line>()
  spec start = intake
  for section in sections {
    invariant keeps_to(start, intake, lines)

    for row in section.rows {
      invariant keeps_to(start, intake, lines)

      outcome = intake.admit(section.layout.entry(row, intake.known)) catch e {
        Outcome.refused(e.message)
      }

      lines.push(Line { number: row.number, line_count: row.line_count, outcome })
    }
  }

  intake.label_the_rest(edit lines)
  Pasted { lines, has_header_without_labels: sections.any(it => it.has_header_without_labels()) }
}

// No line so far has changed a taxon's rank, or mistaken which labels the study has.
spec fn keeps_to(start: Intake, now: Intake, lines: [Line]) -> Bool {
  (every _, taxon in now.known { is_known_or_plain(taxon, start.known) })
    and (every line in lines {
      if line.outcome.find_read() is some(find) { is_known_or_plain(find.taxon, start.known) }
    })
    and (every line in lines { line.outcome.is_unlabeled() or line.outcome.fits(start.held) })
}

// The finds that are new, or that replace saved ones.
pub fn Pasted.finds_to_save(self) -> List<Find> {
  @lines.filter_map(line => line.outcome.find_to_save())
}
