// Where ages fall across the figure, which runs from the oldest on the left to the youngest.
import ../rules/ages { Age, Span, age_of_the_earth, million }

// The stretch of time that's in view.
pub data Frame { oldest: Age, youngest: Age } where youngest < oldest

// A place across the figure, in percent of its width.
pub data Extent { left: F64, width: F64 }

// A frame that shows all of the spans, with a little room on each side.
pub fn frame_around(spans: [Span]) -> Frame {
  claim every span in spans {
    result.oldest >= span.oldest and span.youngest >= result.youngest
  }

  oldest = spans.map(span => span.oldest).max() else (540 * million)
  youngest = spans.map(span => span.youngest).min() else 0
  margin = max(1, if oldest > youngest { (oldest - youngest) / 25 } else { oldest / 50 })
  Frame { oldest: min(oldest + margin, age_of_the_earth), youngest: max(youngest - margin, 0) }
}

fn Frame.percent(self, age: Age) -> F64 { 100.0 * F64(@oldest - age) / F64(@oldest - @youngest) }

// Returns none for an age that's out of view.
pub fn Frame.place(self, age: Age) -> F64? {
  if @youngest <= age <= @oldest { @percent(age) } else { none }
}

// The part of a span that's in view.
pub fn Frame.extent(self, span: Span) -> Extent? {
  (oldest, youngest) = (min(span.oldest, @oldest), max(span.youngest, @youngest))
  if oldest < youngest { return none }
  Extent { left: @percent(oldest), width: @percent(youngest) - @percent(oldest) }
}

// Up to eight round ages to mark along the axis.
pub fn Frame.ticks(self) -> List<Age> {
  step = round_step((@oldest - @youngest) / 8 + 1)
  var ticks = List<Age>()
  for count in reverse @youngest.ceil_div(step)..=@oldest / step { ticks.push(count * step) }
  ticks
}

// The first of 1, 2, 5, 10, 20 and so on that's large enough.
fn round_step(least: Int) -> Int {
  var power = 1
  loop {
    for step in [power, 2 * power, 5 * power] {
      if step >= least { return step }
    }

    power *= 10
  }
}
