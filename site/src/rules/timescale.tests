import ./ages { million }

expect span_named("Cretaceous") == Span { oldest: 145 * million, youngest: 66 * million }
expect span_named("late jurassic") == Span { oldest: 161_500_000, youngest: 145 * million }
expect span_named("Viséan") == Span { oldest: 346_700_000, youngest: 330_900_000 }
expect span_named("Jura") is none

test "each stage lies in one epoch, and each epoch in its period" {
  for stage in stages { expect epochs.count(epoch => holds(epoch, stage)) == 1 }
  for epoch in epochs { expect holds(periods[Int(epoch.period)], epoch) }
}

fn holds(outer: Interval, inner: Interval) -> Bool {
  outer.span.oldest >= inner.span.oldest and inner.span.youngest >= outer.span.youngest
}
