test "a thing goes to whoever has waited longest, and not to the senior cook" {
  var custody = Custody()
  custody.ask(:gus, :whisk, 0)
  custody.hand_out(:whisk)
  custody.ask(:mei, :whisk, 3)
  custody.ask(:dot, :whisk, 5)
  custody.hand_out(:whisk)
  expect custody.holder(:whisk) == Cook.gus

  custody.put_back(:gus, :whisk)
  custody.hand_out(:whisk)
  expect custody.holder(:whisk) == Cook.mei
  expect custody.blocker(:dot) == Cook.mei
}

test "a tie goes to the senior cook, whoever spoke first" {
  var custody = Custody()
  custody.ask(:mei, :aisle, 7)
  custody.ask(:gus, :aisle, 7)
  custody.hand_out(:aisle)
  expect custody.holder(:aisle) == Cook.gus
}

test "asking again keeps a cook's place in line" {
  var custody = Custody()
  custody.ask(:mei, :iron, 1)
  custody.ask(:dot, :iron, 2)
  custody.ask(:mei, :iron, 3)
  custody.hand_out(:iron)
  expect custody.holder(:iron) == Cook.mei
}

test "nobody can put back another cook's pan" {
  var custody = Custody()
  custody.ask(:dot, :iron, 0)
  custody.hand_out(:iron)
  custody.put_back(:gus, :iron)
  expect custody.holder(:iron) == Cook.dot
}
