test "spans cover each tick once, with what happened in it" (by_tick: List<Cook>, end: u8) {
  var unrolled = List<Cook>()
  for span in up_to(spans(by_tick), end) {
    expect span.from == unrolled.size and span.to > span.from and unrolled.last() != span.what
    unrolled.grow_by(span.to - span.from, span.what)
  }

  expect unrolled == by_tick[..min(Int(end), by_tick.size)]
}

test "a wait is charged to each cook who held the thing during it" {
  on_gus = Holdup { cook: :dot, obstacle: :held(:whisk, :gus) }
  on_mei = Holdup { cook: :dot, obstacle: :held(:whisk, :mei) }
  by_tick: List<Activity> = [:wait(on_gus), :wait(on_mei), :wait(on_mei), :watch, :wait(on_mei)]
  expect delays(spans(by_tick))
    == [Delay { holdup: on_mei, times: 2, ticks: 3 }, Delay { holdup: on_gus, times: 1, ticks: 1 }]
}
