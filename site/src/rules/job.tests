fn dot_with_both_pans() -> Custody {
  var custody = Custody()
  for pan in Pan.all {
    custody.ask(:dot, :the(pan.thing), 0)
    custody.hand_out(pan.thing)
  }

  custody
}

// The jug has two more omelets in it.
fn cooking_in(pan: Pan, ticks: Int) -> Food {
  var food = Food(:shared(6))
  for _ in 0..3 {
    food.fetch(:dot)
    food.crack(:dot, 6)
  }

  food.whisk(:dot)
  food.pour(:dot, pan)
  for _ in 0..ticks { food.heat(pan, Setup {}.heat(pan)) }
  food
}

fn reading(card: Card, cook: Cook, food: Food) -> Reading {
  read_card(card, cook, dot_with_both_pans(), food, Setup {})
}

test "a cook who can't do a card says why" {
  expect reading(:fetch_eggs, :gus, Food(:shared(0))) == :shrug(:fridge_empty)
  expect reading(:crack, :gus, Food(:shared(6))) == :shrug(:no_eggs)
  expect reading(:whisk, :gus, Food(:shared(6))) == :shrug(:no_whisk)
  expect reading(:cook, :gus, Food(:shared(6))) == :shrug(:no_pan)
  expect reading(:cook, :dot, Food(:shared(6))) == :shrug(:jug_empty)
  expect reading(:wash_iron, :gus, Food(:shared(6))) == :shrug(:nothing_to_wash)
}

test "Serve watches an omelet until it sets, and scrapes out one that's burnt" {
  expect reading(:serve, :dot, cooking_in(:copper, 9)) == :watch
  expect reading(:serve, :dot, cooking_in(:copper, each(10, 18))) == :work(:empty_pan(:copper))
}

test "a cook won't serve from another cook's pan" {
  expect reading(:serve, :gus, cooking_in(:copper, 10)) == :shrug(:nothing_cooking)
}

test "Cook passes over a pan that's busy or dirty, if the other one is clean" {
  var food = cooking_in(:iron, 16)
  expect reading(:cook, :dot, food) == :work(:pour(:copper))
  food.empty_pan(:iron)
  expect reading(:cook, :dot, food) == :work(:pour(:copper))
  food.pour(:dot, :copper)
  expect reading(:cook, :dot, food) == :work(:pour(:iron))
}

// Both omelets are poured at once, and copper's sets at 10 ticks and burns at 18.
fn cooking_in_both(ticks: Int) -> Food {
  var food = cooking_in(:iron, 0)
  food.pour(:dot, :copper)
  for _ in 0..ticks {
    for pan in Pan.all { food.heat(pan, Setup {}.heat(pan)) }
  }

  food
}

test "with both pans, Serve takes the omelet that's ready, and doesn't watch the runny one" {
  expect reading(:serve, :dot, cooking_in_both(9)) == :watch
  expect reading(:serve, :dot, cooking_in_both(each(10, 15))) == :work(:empty_pan(:copper))

  var iron_first = cooking_in(:iron, 35)
  iron_first.pour(:dot, :copper)
  expect reading(:serve, :dot, iron_first) == :work(:empty_pan(:iron))
}

// Iron's burns at 36 ticks and copper's at 18, so they tie when iron's has a start of 18.
test "if both omelets are ready, Serve takes the one that will burn first, or on a tie the iron's" {
  expect reading(:serve, :dot, cooking_in_both(16)) == :work(:empty_pan(:copper))

  (start, taken) = each((17, Pan.copper), (18, Pan.iron), (19, Pan.iron))
  var food = cooking_in(:iron, start)
  food.pour(:dot, :copper)
  for _ in 0..10 {
    for pan in Pan.all { food.heat(pan, Setup {}.heat(pan)) }
  }

  expect reading(:serve, :dot, food) == :work(:empty_pan(taken))
}

test "Serve sees to a good omelet before it scrapes out a burnt one" {
  var food = cooking_in(:iron, 36)
  food.pour(:dot, :copper)
  expect reading(:serve, :dot, food) == :watch
  for _ in 0..10 { food.heat(:copper, Setup {}.copper) }
  expect reading(:serve, :dot, food) == :work(:empty_pan(:copper))
}

test "Wash pan takes the pan in hand, or the iron one of two, and with none it's a shrug" {
  var custody = dot_with_both_pans()
  for pan in [Pan.iron, Pan.copper] {
    expect read_card(:wash_pan, :dot, custody, Food(:shared(6)), Setup {}) == :work(:wash_pan(pan))
    expect read_card(:wash_pan, :gus, custody, Food(:shared(6)), Setup {})
      == :shrug(:nothing_to_wash)
    custody.put_back(:dot, pan.thing)
  }
}

test "a cook whose own carton, bowl or jug is empty shrugs, however much the others have" {
  var food = Food(:apiece(4)), custody = dot_with_both_pans()
  custody.ask(:dot, :the(:whisk), 0)
  custody.hand_out(:whisk)
  for cook in [Cook.dot, Cook.dot, Cook.gus, Cook.mei] { food.fetch(cook) }
  for cook in [Cook.gus, Cook.mei] { food.crack(cook, 6) }
  food.whisk(:mei)
  expect read_card(:fetch_eggs, :dot, custody, food, Setup {}) == :shrug(:carton_empty)
  expect read_card(:whisk, :dot, custody, food, Setup {}) == :shrug(:own_bowl_empty)
  expect read_card(:cook, :dot, custody, food, Setup {}) == :shrug(:own_jug_empty)
}
