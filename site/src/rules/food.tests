const quick = Heat { sets_at: 2, burns_at: 4 }

fn ledger(food: Food) -> (Int, Int, Int, Int) {
  eggs = food.ledger()
  (eggs.unused, eggs.in_progress, eggs.served, eggs.spoiled)
}

// A dozen eggs, of which four are beaten and in the jug.
fn with_four_beaten() -> Food {
  var food = Food(:shared(12))
  for _ in 0..2 {
    food.fetch(:dot)
    food.crack(:dot, 6)
  }

  food.whisk(:dot)
  food
}

test "two eggs go from the fridge to a plate" {
  var food = with_four_beaten()
  food.pour(:dot, :iron)
  expect ledger(food) == (8, 4, 0, 0)
  food.empty_pan(:iron)
  expect ledger(food) == (8, 2, 2, 0) and food.omelets() == 1
}

test "an omelet burns on the very tick that the heat says, and is counted once" {
  var food = with_four_beaten()
  food.pour(:dot, :copper)
  for _ in 0..3 { food.heat(:copper, quick) }
  expect food.pan(:copper) == :cooking(3)
  food.heat(:copper, quick)
  expect food.lost_to(:burnt) == 2
  food.heat(:copper, quick)
  food.empty_pan(:copper)
  expect ledger(food) == (8, 2, 0, 2)
}

test "eggs stick to a pan that hasn't been washed" {
  var food = with_four_beaten()
  food.pour(:dot, :iron)
  food.empty_pan(:iron)
  food.pour(:dot, :iron)
  expect food.lost_to(:stuck) == 2 and ledger(food) == (8, 0, 2, 2)
}

test "washing a pan rinses away the omelet that's in it" {
  var food = with_four_beaten()
  food.pour(:dot, :iron)
  food.wash_pan(:iron)
  expect food.lost_to(:rinsed) == 2 and food.pan(:iron) == :clean
}

test "a dirty whisk spoils the bowl, but not what's already in the jug" {
  var food = with_four_beaten()
  food.fetch(:gus)
  food.crack(:gus, 6)
  food.whisk(:dot)
  expect food.lost_to(:tainted) == 2 and food.supply_for(:dot).in_jug == 4
}

test "hands and the bowl both overflow" {
  var food = Food(:shared(12))
  for _ in 0..3 { food.fetch(:mei) }
  expect food.carried_by(:mei) == 4 and food.lost_to(:dropped) == 2
  for _ in 0..2 { food.crack(:mei, 2) }
  expect food.supply_for(:dot).in_bowl == 2 and food.lost_to(:spilled) == 2
}

fn ledger_of(food: Food, cook: Cook) -> (Int, Int, Int, Int) {
  eggs = food.ledger_of(cook)
  (eggs.unused, eggs.in_progress, eggs.served, eggs.spoiled)
}

test "with eggs apiece, what's served, burnt or rinsed away is counted to the cook who poured it" {
  var food = Food(:apiece(10))
  for cook in [Cook.gus, Cook.gus, Cook.mei, Cook.dot] {
    food.fetch(cook)
    food.crack(cook, 6)
  }

  for cook in [Cook.gus, Cook.mei] {
    food.whisk(cook)
    food.wash_whisk()
  }

  food.pour(:gus, :iron)
  food.pour(:mei, :copper)
  food.empty_pan(:iron)
  for _ in 0..4 { food.heat(:copper, quick) }
  food.wash_pan(:iron)
  food.pour(:gus, :iron)
  food.wash_pan(:iron)
  expect Cook.all.map(cook => ledger_of(food, cook)) == [(8, 2, 0, 0), (6, 0, 2, 2), (8, 0, 0, 2)]
  expect ledger(food) == (22, 2, 2, 4) and food.supply_for(:dot).in_bowl == 2
}
