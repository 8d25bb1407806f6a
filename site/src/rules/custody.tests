test "a thing goes to whoever has waited longest, and not to the senior cook" {
  var custody = Custody()
  custody.ask(:gus, :the(:whisk), 0)
  custody.hand_out(:whisk)
  custody.ask(:mei, :the(:whisk), 3)
  custody.ask(:dot, :the(:whisk), 5)
  custody.hand_out(:whisk)
  expect custody.holder(:whisk) == Cook.gus

  custody.put_back(:gus, :whisk)
  custody.hand_out(:whisk)
  expect custody.holder(:whisk) == Cook.mei
  expect custody.wait_of(:dot) == Wait { need: :the(:whisk), since: 5 }
}

test "a tie goes to the senior cook, whoever spoke first" {
  var custody = Custody()
  custody.ask(:mei, :the(:aisle), 7)
  custody.ask(:gus, :the(:aisle), 7)
  custody.hand_out(:aisle)
  expect custody.holder(:aisle) == Cook.gus
}

test "asking again keeps a cook's place in line" {
  var custody = Custody()
  custody.ask(:mei, :the(:iron), 1)
  custody.ask(:dot, :the(:iron), 2)
  custody.ask(:mei, :the(:iron), 3)
  custody.hand_out(:iron)
  expect custody.holder(:iron) == Cook.mei
}

test "nobody can put back another cook's pan" {
  var custody = Custody()
  custody.ask(:dot, :the(:iron), 0)
  custody.hand_out(:iron)
  custody.put_back(:gus, :iron)
  expect custody.holder(:iron) == Cook.dot
}

fn pan_holders(custody: Custody) -> List<Cook?> { [custody.holder(:iron), custody.holder(:copper)] }

test "a cook who asks for any pan gets the iron one first, and leaves the other's line" {
  var custody = Custody()
  custody.share_out([Need.any_pan, Need.the(:iron), Need.the(:copper)], 0)
  expect pan_holders(custody) == [some(Cook.dot), some(Cook.mei)]
  expect custody.wait_of(:dot) is none and custody.wait_of(:gus) is not none
}

test "the longest wait gets the iron pan, even if that leaves the copper one on the rack" {
  var custody = Custody()
  custody.ask(:mei, :any_pan, 1)
  custody.ask(:dot, :the(:iron), 2)
  custody.share_out([none, none, none], 3)
  expect pan_holders(custody) == [some(Cook.mei), none]
}

test "a cook who holds a pan neither waits for any pan nor gets a second" {
  var custody = Custody()
  custody.share_out([Need.the(each(Thing.iron, Thing.copper)), none, none], 0)
  before = copy custody
  custody.share_out([Need.any_pan, none, none], 1)
  expect custody == before
}
