fn arranged(holding: [(Cook, Thing)], wanting: [(Cook, Thing)]) -> Custody {
  var custody = Custody()
  for (cook, thing) in holding {
    custody.ask(cook, :the(thing), 0)
    custody.hand_out(thing)
  }

  for (cook, thing) in wanting { custody.ask(cook, :the(thing), 1) }
  custody
}

test "two cooks make a circle, and a third who queues behind them isn't part of it" {
  custody =
    arranged([(:gus, :iron), (:mei, :copper)], [(:dot, :iron), (:gus, :copper), (:mei, :iron)])
  expect find(custody) == [
    Holdup { cook: :gus, obstacle: :held(:copper, :mei) },
    Holdup { cook: :mei, obstacle: :held(:iron, :gus) },
  ]
}

test "three cooks make a circle, which is named in the order of their waiting" {
  custody = arranged(
    [(:dot, :aisle), (:gus, :iron), (:mei, :whisk)],
    [(:dot, :whisk), (:gus, :aisle), (:mei, :iron)],
  )
  expect find(custody).map(holdup => holdup.cook) == [Cook.dot, Cook.mei, Cook.gus]
}

test "a chain that ends at a cook who is free to work isn't a circle" {
  custody = arranged([(:gus, :iron), (:mei, :whisk)], [(:dot, :iron), (:gus, :whisk)])
  expect find(custody).is_empty()
}

// Dot has the whisk and waits for any pan.
fn named_with(holding: [(Cook, Thing)], wanting: [(Cook, Thing)]) -> List<Cook> {
  var custody = arranged([(Cook.dot, Thing.whisk)] + holding, wanting)
  custody.ask(:dot, :any_pan, 1)
  find(custody).map(holdup => holdup.cook)
}

const a_pan_each = [(Cook.gus, Thing.iron), (Cook.mei, Thing.copper)]

test "a wait for any pan is in no circle while either holder is at work" {
  expect named_with(a_pan_each, [(each(Cook.gus, Cook.mei), :whisk)]).is_empty()
}

test "a wait for any pan makes a circle with both holders, or with the one who has both" {
  expect named_with(a_pan_each, [(:gus, :whisk), (:mei, :whisk)]) == [Cook.dot, Cook.gus, Cook.mei]
  expect named_with(a_pan_each, [(:gus, :whisk), (:mei, :iron)]) == [Cook.dot, Cook.mei, Cook.gus]
  expect named_with([(:mei, :iron), (:mei, :copper)], [(:gus, :whisk), (:mei, :whisk)])
    == [Cook.dot, Cook.mei]
}

test "the circle is the smallest group, and leaves out a cook who waits on both of its members" {
  expect named_with(a_pan_each, [(:gus, :copper), (:mei, :iron)]) == [Cook.gus, Cook.mei]
}
