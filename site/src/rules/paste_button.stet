// Words the button that takes a pasted list into the study.
import ./intake { Line }

pub fn button_text(lines: [Line]) -> Text {
  added = lines.count(line => line.outcome is :added(_))
  replaced = lines.count(line => line.outcome is :replacing(_, _))
  skipped = lines.sum(line => if line.outcome is :refused(_) { line.line_count } else { 0 })
  var text = match (added, replaced) {
    (_, 0) => "Add {added.with_noun("find", "finds")}"
    (0, _) => "Replace {replaced.with_noun("find", "finds")}"
    else => "Add {added.with_noun("find", "finds")}, replace {replaced}"
  }

  if skipped > 0 { text.add(", skip {skipped.with_noun("line", "lines")}") }
  text
}
