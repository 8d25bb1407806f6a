// What a literal-minded cook makes of a card, once they're standing at its station.
import ./cards { Card }
import ./crew { Cook, Thing }
import ./custody { Custody }
import ./food { Food, Pan, Stock, eggs_per_omelet }
import ./laws { has_eggs_for, has_set, holds_nothing, washes }
import ./setup { Setup, omelets_ordered }

// Why a card couldn't be done.
pub table Excuse  | label: Str {
  fridge_empty    | "the fridge is empty"
  carton_empty    | "their carton is empty"
  no_eggs         | "no eggs in hand"
  no_whisk        | "no whisk in hand"
  bowl_empty      | "the bowl is empty"
  own_bowl_empty  | "their bowl is empty"
  no_pan          | "no empty pan in hand"
  jug_empty       | "the jug is empty"
  own_jug_empty   | "their jug is empty"
  nothing_cooking | "nothing to serve"
  nothing_to_wash | "nothing to wash"
  washing_up_left | "still has to wash up"
  order_filled    | "everyone is fed"
}

pub type Job =
  | fetch_eggs
  | pick_up
  | crack
  | whisk
  | pour(Pan)
  | empty_pan(Pan)
  | wash_pan(Pan)
  | wash_whisk
  | look_in
  | go_home

// A cook who has come to serve an omelet that's still runny watches it until it sets.
pub type Reading = work(Job) | watch | shrug(Excuse)

pub fn read_card(card: Card, cook: Cook, custody: Custody, food: Food, setup: Setup) -> Reading {
  // A cook only works with a utensil that they hold, and with eggs that are there.
  claim match result {
    :work(:fetch_eggs) => food.supply_for(cook).unused >= eggs_per_omelet
    :work(:crack) => food.carried_by(cook) >= eggs_per_omelet
    :work(:whisk) | :work(:wash_whisk) => custody.holder(:whisk) == cook
    :work(:pour(pan)) | :work(:empty_pan(pan)) | :work(:wash_pan(pan)) =>
      custody.holder(pan.thing) == cook
    else => true
  }

  // Nobody is served a runny omelet, or one that they didn't order.
  claim if result is :work(:empty_pan(pan)) and food.pan(pan) is :cooking(ticks) {
    ticks >= setup.heat(pan).sets_at and food.omelets() < omelets_ordered
  }

  // Serve never passes over an omelet that's ready, and only watches one that has yet to set.
  spec is_serving = card == :serve and food.omelets() < omelets_ordered
  spec has_one_ready = any pan: Pan {
    custody.holder(pan.thing) == cook and has_set(pan, food, setup)
  }

  spec has_one_cooking = any pan: Pan {
    custody.holder(pan.thing) == cook and food.pan(pan) is :cooking(_)
  }

  claim (result is :work(:empty_pan(pan)) and has_set(pan, food, setup))
    == (is_serving and has_one_ready)
  claim (result == :watch) == (is_serving and has_one_cooking and not has_one_ready)

  // Cook never pours into a pan that's on the stove, or into a dirty one if a clean one is in hand.
  claim if result is :work(:pour(pan)) {
    food.supply_for(cook).in_jug >= eggs_per_omelet
      and food.pan(pan) is :clean | :dirty
      and every other: Pan {
        if custody.holder(other.thing) == cook and food.pan(other) == :clean {
          food.pan(pan) == :clean
        }
      }
  }

  // A cook does what the card says, or nothing.
  claim if result is :work(job) { is_asked_for(job, card, cook, custody) }

  // Wash pan is only shrugged at by a cook who has no pan.
  claim if card == :wash_pan {
    (result is :work(_)) == any pan: Pan { custody.holder(pan.thing) == cook }
  }

  // Go home lets a cook leave just when the fridge has no eggs for them, and they hold nothing.
  spec is_out_of_eggs = card == :go_home and not has_eggs_for(cook, food)
  claim (result == :work(:go_home)) == (is_out_of_eggs and holds_nothing(cook, custody))
  claim (result == :work(:look_in)) == (card == :go_home and not is_out_of_eggs)

  has_whisk = custody.holder(:whisk) == cook
  supply = food.supply_for(cook)
  match card {
    :fetch_eggs =>
      work_if(supply.unused >= eggs_per_omelet, :fetch_eggs, lacking(:fridge_empty, food.stock))
    :fetch_whisk | :fetch_iron | :fetch_copper | :fetch_any_pan => :work(:pick_up)
    :crack => work_if(food.carried_by(cook) >= eggs_per_omelet, :crack, :no_eggs)
    :whisk if has_whisk => work_if(supply.in_bowl > 0, :whisk, lacking(:bowl_empty, food.stock))
    :whisk => :shrug(:no_whisk)
    :cook => read_cook(cook, custody, food)
    :serve => read_serve(cook, custody, food, setup)
    :wash_whisk => work_if(has_whisk, :wash_whisk, :nothing_to_wash)
    :wash_iron => work_if(custody.holder(:iron) == cook, :wash_pan(:iron), :nothing_to_wash)
    :wash_copper => work_if(custody.holder(:copper) == cook, :wash_pan(:copper), :nothing_to_wash)
    :wash_pan => {
      pan = held_pan(cook, custody, _ => true) else return :shrug(:nothing_to_wash)
      :work(:wash_pan(pan))
    }
    :go_home if supply.unused > 0 => :work(:look_in)
    // A utensil stays with its holder until it's washed, and nobody could wash one that went home.
    :go_home =>
      work_if(Thing.all.all(thing => custody.holder(thing) != cook), :go_home, :washing_up_left)
  }
}

pub spec fn is_asked_for(job: Job, card: Card, cook: Cook, custody: Custody) -> Bool {
  match job {
    :fetch_eggs => card == :fetch_eggs
    :pick_up => card.takes is not none
    :crack => card == :crack
    :whisk => card == :whisk
    :pour(_) => card == :cook
    :empty_pan(_) => card == :serve
    :wash_pan(pan) => washes(card, pan, cook, custody)
    :wash_whisk => card == :wash_whisk
    :look_in | :go_home => card == :go_home
  }
}

fn work_if(is_possible: Bool, job: Job, excuse: Excuse) -> Reading {
  if is_possible { :work(job) } else { :shrug(excuse) }
}

// If each cook has their own eggs, the others may still have plenty.
table lacking(excuse: Excuse, stock: Stock) -> Excuse {
  :fridge_empty | :apiece(_) => :carton_empty
  :bowl_empty   | :apiece(_) => :own_bowl_empty
  :jug_empty    | :apiece(_) => :own_jug_empty
  _             | _          => excuse
}

fn read_cook(cook: Cook, custody: Custody, food: Food) -> Reading {
  clean = held_pan(cook, custody, pan => food.pan(pan) == :clean)
  dirty = held_pan(cook, custody, pan => food.pan(pan) == :dirty)
  pan = clean else dirty else return :shrug(:no_pan)
  work_if(
    food.supply_for(cook).in_jug >= eggs_per_omelet,
    :pour(pan),
    lacking(:jug_empty, food.stock),
  )
}

fn read_serve(cook: Cook, custody: Custody, food: Food, setup: Setup) -> Reading {
  if food.omelets() >= omelets_ordered { return :shrug(:order_filled) }
  if most_urgent_pan(cook, custody, food, setup) is some(pan) { return :work(:empty_pan(pan)) }
  if held_pan(cook, custody, pan => food.pan(pan) is :cooking(_)) is not none { return :watch }
  ruined =
    held_pan(cook, custody, pan => food.pan(pan) == :ruined) else return :shrug(:nothing_cooking)
  :work(:empty_pan(ruined))
}

// Of the cook's omelets that are ready, the one that will burn first. A tie goes to the iron pan.
fn most_urgent_pan(cook: Cook, custody: Custody, food: Food, setup: Setup) -> Pan? {
  ready = Pan.all.filter(pan => custody.holder(pan.thing) == cook and is_ready(pan, food, setup))
  ready.min_by(pan => ticks_until_burnt(pan, food, setup))
}

fn ticks_until_burnt(pan: Pan, food: Food, setup: Setup) -> Int {
  :cooking(ticks) = food.pan(pan) else panic("an omelet that's ready is cooking")
  setup.heat(pan).burns_at - ticks
}

pub fn is_ready(pan: Pan, food: Food, setup: Setup) -> Bool {
  food.pan(pan) is :cooking(ticks) and ticks >= setup.heat(pan).sets_at
}

// If both pans will do, the cook reaches for the iron one.
fn held_pan(cook: Cook, custody: Custody, will_do: fn(Pan) -> Bool) -> Pan? {
  Pan.all.first_where(pan => custody.holder(pan.thing) == cook and will_do(pan))
}
