import ./plans { plan_of }

fn after(ticks: Int, code: Str) -> (Kitchen, PerCook<Activity>) {
  plan = plan_of(code)
  var kitchen = Kitchen(Setup {}, plan), last: PerCook<Activity> = [:idle, :idle, :idle]
  for _ in 0..ticks { last = kitchen.advance(Setup {}, plan) }
  (kitchen, last)
}

// Dot walks 1, takes eggs 2, walks 2, takes the whisk and pan 2, walks 3, cracks 2, whisks 8,
// walks 1 and pours 1, which makes 22. Its 16 ticks begin with the pour, and serving it takes 1.
test "one cook makes an omelet in the time that the cards add up to" {
  expect after(37, "ewikbosWI--").0.food.omelets() == 0
  expect after(37, "ewikbosWI--").1[0] == :watch
  expect after(38, "ewikbosWI--").0.food.omelets() == 1
}

test "cooks go through the aisle one at a time" {
  (kitchen, last) = after(5, "k-k-k")
  expect Cook.all.map(cook => Int(kitchen.worker(cook).spot)) == [5, 3, 2]
  expect last[2] == :wait(Holdup { cook: :mei, obstacle: :held(:aisle, :gus) })
}

test "an omelet burns while its cook waits at the other end of the kitchen" {
  (kitchen, last) = after(21 + 36, "ewikboc-c-")
  expect last[0] == :wait(Holdup { cook: :dot, obstacle: :held(:copper, :gus) })
  expect kitchen.food.lost_to(:burnt) == 2
  expect after(21 + 35, "ewikboc-c-").0.food.pan(:iron) == :cooking(35)
}

test "washing a utensil passes it on, and each cook gets a turn" {
  holders = [1, 6, 7, 11, 17].map(tick => after(tick, "wW-wW-wW").0.custody.holder(:whisk))
  expect holders.filter_map(holder => holder) == [Cook.dot, Cook.dot, Cook.gus, Cook.mei, Cook.dot]
}

// With the hook over the sink, Dot asks for the whisk again on the tick that she hangs it up.
test "a cook who wants a utensil straight back goes to the end of the line" {
  (setup, plan) = (Setup { hook: 1 }, plan_of("wW-wW-"))
  var kitchen = Kitchen(setup, plan)
  for _ in 0..4 { _ = kitchen.advance(setup, plan) }
  expect kitchen.custody.holder(:whisk) == Cook.dot
  _ = kitchen.advance(setup, plan)
  expect holdup_of(kitchen.custody, :dot) == Holdup { cook: :dot, obstacle: :held(:whisk, :gus) }
}
