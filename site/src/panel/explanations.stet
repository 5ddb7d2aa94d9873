// Says in words why a branch has the gap and the date that it has.
import ../rules/key_finds { Reliance }
import ../rules/readings { Reading }

pub fn explain_gap(reading: Reading, is_at_top: Bool) -> Text {
  if is_at_top {
    return "It’s at the top of the outline, so it has no sister to be measured against."
  }

  ghost = reading.ghost else return "None of its sisters has fossils, so they imply no gap."
  length = ghost.length()
  if length.most == 0 {
    return "None of its sisters appears any earlier, so it has no gap."
  }

  sisters = match reading.sister_names {
    [one] => "Its sister {one} appears"
    else => "The first of its sisters {reading.sister_names.join(" and ")} appears"
  }

  consequence = if length.least > 0 {
    "This branch must have existed by then too, but no find records it until later."
  } else {
    "The ages overlap, so there may be no gap at all."
  }

  "{sisters} {ghost.sister.text()} Ma. {consequence}"
}

pub fn explain_loss(reliance: Reliance) -> Text {
  without = reliance.without else return "Without it, there’s no date."
  "Without it, the date is {without.text()} Ma."
}
