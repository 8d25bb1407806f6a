fn arranged(holding: [(Cook, Thing)], wanting: [(Cook, Thing)]) -> Custody {
  var custody = Custody()
  for (cook, thing) in holding {
    custody.ask(cook, thing, 0)
    custody.hand_out(thing)
  }

  for (cook, thing) in wanting { custody.ask(cook, thing, 1) }
  custody
}

test "two cooks make a circle, and a third who queues behind them isn't part of it" {
  custody =
    arranged([(:gus, :iron), (:mei, :copper)], [(:dot, :iron), (:gus, :copper), (:mei, :iron)])
  expect find(custody) == [
    Link { cook: :gus, thing: :copper, holder: :mei },
    Link { cook: :mei, thing: :iron, holder: :gus },
  ]
}

test "three cooks make a circle, which is named in the order of their waiting" {
  custody = arranged(
    [(:dot, :aisle), (:gus, :iron), (:mei, :whisk)],
    [(:dot, :whisk), (:gus, :aisle), (:mei, :iron)],
  )
  expect find(custody).map(link => link.cook) == [Cook.dot, Cook.mei, Cook.gus]
}

test "a chain that ends at a cook who is free to work isn't a circle" {
  custody = arranged([(:gus, :iron), (:mei, :whisk)], [(:dot, :iron), (:gus, :whisk)])
  expect find(custody).is_empty()
}
