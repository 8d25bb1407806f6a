// What a literal-minded cook makes of a card, once they're standing at its station.
import ./cards { Card }
import ./crew { Cook }
import ./custody { Custody }
import ./food { Food, Pan, eggs_per_omelet }
import ./setup { Setup, omelets_ordered }

// Why a card couldn't be done.
pub table Excuse  | label: Str {
  fridge_empty    | "the fridge is empty"
  no_eggs         | "no eggs in hand"
  no_whisk        | "no whisk in hand"
  bowl_empty      | "the bowl is empty"
  no_pan          | "no empty pan in hand"
  jug_empty       | "the jug is empty"
  nothing_cooking | "nothing to serve"
  nothing_to_wash | "nothing to wash"
  order_filled    | "everyone is fed"
}

pub type Job =
  | fetch_eggs
  | pick_up
  | crack
  | whisk
  | pour(Pan)
  | empty_pan(Pan)
  | wash_pan(Pan)
  | wash_whisk

// A cook who has come to serve an omelet that's still runny watches it until it sets.
pub type Reading = work(Job) | watch | shrug(Excuse)

pub fn read_card(card: Card, cook: Cook, custody: Custody, food: Food, setup: Setup) -> Reading {
  // A cook only works with a utensil that they hold, and with eggs that are there.
  claim match result {
    :work(:fetch_eggs) => food.unused >= eggs_per_omelet
    :work(:crack) => food.carried_by(cook) >= eggs_per_omelet
    :work(:whisk) | :work(:wash_whisk) => custody.holder(:whisk) == cook
    :work(:pour(pan)) | :work(:empty_pan(pan)) | :work(:wash_pan(pan)) =>
      custody.holder(pan.thing) == cook
    else => true
  }

  // Nobody is served a runny omelet, or one that they didn't order.
  claim if result is :work(:empty_pan(pan)) and food.pan(pan) is :cooking(ticks) {
    ticks >= setup.heat(pan).sets_at and food.omelets < omelets_ordered
  }

  has_whisk = custody.holder(:whisk) == cook
  match card {
    :fetch_eggs => work_if(food.unused >= eggs_per_omelet, :fetch_eggs, :fridge_empty)
    :fetch_whisk | :fetch_iron | :fetch_copper => :work(:pick_up)
    :crack => work_if(food.carried_by(cook) >= eggs_per_omelet, :crack, :no_eggs)
    :whisk if has_whisk => work_if(food.in_bowl > 0, :whisk, :bowl_empty)
    :whisk => :shrug(:no_whisk)
    :cook => read_cook(cook, custody, food)
    :serve => read_serve(cook, custody, food, setup)
    :wash_whisk => work_if(has_whisk, :wash_whisk, :nothing_to_wash)
    :wash_iron => work_if(custody.holder(:iron) == cook, :wash_pan(:iron), :nothing_to_wash)
    :wash_copper => work_if(custody.holder(:copper) == cook, :wash_pan(:copper), :nothing_to_wash)
  }
}

fn work_if(is_possible: Bool, job: Job, excuse: Excuse) -> Reading {
  if is_possible { :work(job) } else { :shrug(excuse) }
}

fn read_cook(cook: Cook, custody: Custody, food: Food) -> Reading {
  clean = held_pan(cook, custody, pan => food.pan(pan) == :clean)
  dirty = held_pan(cook, custody, pan => food.pan(pan) == :dirty)
  pan = clean else dirty else return :shrug(:no_pan)
  work_if(food.in_jug >= eggs_per_omelet, :pour(pan), :jug_empty)
}

fn read_serve(cook: Cook, custody: Custody, food: Food, setup: Setup) -> Reading {
  if food.omelets >= omelets_ordered { return :shrug(:order_filled) }
  if held_pan(cook, custody, pan => is_ready(pan, food, setup)) is some(pan) {
    return :work(:empty_pan(pan))
  }

  if held_pan(cook, custody, pan => food.pan(pan) is :cooking(_)) is not none { return :watch }
  ruined =
    held_pan(cook, custody, pan => food.pan(pan) == :ruined) else return :shrug(:nothing_cooking)
  :work(:empty_pan(ruined))
}

pub fn is_ready(pan: Pan, food: Food, setup: Setup) -> Bool {
  food.pan(pan) is :cooking(ticks) and ticks >= setup.heat(pan).sets_at
}

// If both pans will do, the cook reaches for the iron one.
fn held_pan(cook: Cook, custody: Custody, will_do: fn(Pan) -> Bool) -> Pan? {
  Pan.all.first_where(pan => custody.holder(pan.thing) == cook and will_do(pan))
}
