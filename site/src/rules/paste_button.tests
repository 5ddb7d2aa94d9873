// Before a list is added, its button says truly what will become of the study and of each line.
import ../test_helpers/sample_studies { after_pasting, study_of }
import ./pasting { read_pasted }

// How many finds are added and how many are replaced, as a curator would read them from the button.
fn promised(text: Str) -> (Int, Int) {
  counts = Map.of(text.lower_ascii().split(',').list(), part => {
    words = part.words().list()
    (Text(words[0]), words[1].to_int() else panic("a number follows each verb"))
  })

  (counts.get("add") else 0, counts.get("replace") else 0)
}

// There are few of each part, so that lists often share a label or a whole find.
data Specimen { label: u8, is_aus: Bool, is_old: Bool, has_locality: Bool }

fn Specimen.line(self) -> Text {
  labels = ["", "1", "A1", "a1", "Find 1", "find  2"]
  taxon = if @is_aus { "Aus one" } else { "Bus sp." }
  ages = if @is_old { "100,96" } else { "80,75" }
  "{labels[@label % labels.size]},{taxon},{ages},{if @has_locality { "Ohio" } else { "" }}"
}

fn list_of(specimens: [Specimen]) -> Text { specimens.map(it => it.line()).join("\n") }

test "the button counts the finds that the study gains, and the saved ones that it loses" (
  earlier: List<Specimen>,
  specimens: List<Specimen>,
) {
  var before = study_of(list_of(earlier))
  if each(false, true) { before.set_aside("A1", true) }
  pasted = read_pasted(list_of(specimens), before)
  after = after_pasting(list_of(specimens), before)
  lost = before.finds.filter(find => not after.finds.has(find))
  (added, replaced) = promised(button_text(pasted.lines))
  expect (added, replaced) == (after.finds.size - before.finds.size, lost.size)

  // The preview shows each of them.
  shown = pasted.lines.filter_map(line => {
    :replacing(_, saved) = line.outcome else return none
    saved
  })

  expect Set.of(shown) == Set.of(lost)
}

test "the button leaves out a count of none, unless it would do nothing" {
  study = study_of("A,Aus one,9,8\nB,Aus one,9,8")
  (list, text) = each(
    ("", "Add 0 finds"),
    ("A,Aus one,9,8\nbad", "Add 0 finds, skip 1 line"),
    ("A,Aus one,7,6\nB,Aus one,7,6", "Replace 2 finds"),
    ("A,Aus one,7,6\nbad\nworse", "Replace 1 find, skip 2 lines"),
    ("A,Aus one,7,6\nC,Aus one,9,8\nAus one,5,4\nbad", "Add 2 finds, replace 1, skip 1 line"),
  )
  expect button_text(read_pasted(list, study).lines) == text
}
