const frame = Frame { oldest: 400, youngest: 350 }

expect frame.extent(Span { oldest: 390, youngest: 365 }) == Extent { left: 20.0, width: 50.0 }
expect frame.extent(Span { oldest: 900, youngest: 395 }) == Extent { left: 0.0, width: 10.0 }
expect frame.extent(Span { oldest: 349, youngest: 0 }) is none
expect frame.place(375) == 50.0 and frame.place(401) is none
expect frame.ticks() == [400, 390, 380, 370, 360, 350]

test "any finds get a frame with a few ticks, all in view" (spans: List<Span>) {
  around = frame_around(spans)
  expect 1 <= around.ticks().size <= 9
  expect around.ticks().all(age => around.place(age) is not none)
}
