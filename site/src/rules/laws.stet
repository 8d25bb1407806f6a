// The terms in which the kitchen's claims are written. None of this runs, and it's kept apart from
// the code that it judges, so that one slip can't change both.
import ./cards { Card, Plan, ticks_for }
import ./crew { Cook, PerCook, Thing }
import ./custody { Custody }
import ./food { Food, Pan, PanState }
import ./kitchen { Activity, Worker }
import ./setup { Setup, is_in_aisle, omelets_ordered }

// Whether just those cooks who are waiting are shown to be, each for the right things and holders.
pub spec fn shows_real_waits(activities: PerCook<Activity>, custody: Custody) -> Bool {
  every cook: Cook {
    match activities[Int(cook)] {
      :wait(link) => link.cook == cook and link.is_real(custody)
      else => custody.wait_of(cook) is none
    }
  }
}

// A cook takes their cards in order, over and over. They walk to each a spot at a time, and work on
// it there for just as long as it takes. One who waits, watches or has gone home gets no further.
pub spec fn follows_routine(
  cook: Cook,
  activity: Activity,
  before: Worker,
  after: Worker,
  setup: Setup,
  plan: Plan,
) -> Bool {
  if before.is_home { return activity == :home and after == before }
  routine = plan.routine(cook)
  if routine.is_empty() { return activity == :idle and after == before }
  card = routine[before.cards_done % routine.size]
  goal = setup.spot(card.station)
  has_turned_card =
    after.spot == goal and after.cards_done == before.cards_done + 1 and after.progress == 0
  match activity {
    :idle | :home => false
    :wait(_) => after == before
    :watch => card == :serve and before.spot == goal and after == before
    :shrug(shown, _) => shown == card and before.spot == goal and has_turned_card
    :walk(shown) => shown == card
      and before.spot != goal
      and after.spot == (if before.spot < goal { before.spot + 1 } else { before.spot - 1 })
      and after.cards_done == before.cards_done
      and after.progress == before.progress
    :work(shown) => shown == card
      and before.spot == goal
      and if before.progress + 1 >= ticks_for(card, cook) {
        has_turned_card
      } else {
        after.spot == goal
          and after.cards_done == before.cards_done
          and after.progress == before.progress + 1
      }
  }
}

// Whether the cook holds the utensil that this takes, if it takes one.
pub spec fn is_equipped(cook: Cook, activity: Activity, custody: Custody) -> Bool {
  match activity {
    :work(:fetch_whisk | :whisk | :wash_whisk) => custody.holder(:whisk) == cook
    :work(:fetch_iron | :wash_iron) => custody.holder(:iron) == cook
    :work(:fetch_copper | :wash_copper) => custody.holder(:copper) == cook
    :work(:fetch_any_pan | :cook | :serve | :wash_pan) | :watch =>
      custody.holder(:iron) == cook or custody.holder(:copper) == cook
    else => true
  }
}

pub spec fn holds_both_pans(cook: Cook, custody: Custody) -> Bool {
  custody.holder(:iron) == cook and custody.holder(:copper) == cook
}

pub spec fn holds_nothing(cook: Cook, custody: Custody) -> Bool {
  every thing: Thing { custody.holder(thing) != cook }
}

// Whether the fridge has eggs for the cook. `Food.supply_for` claims which of its eggs those are.
pub spec fn has_eggs_for(cook: Cook, food: Food) -> Bool { food.supply_for(cook).unused > 0 }

// A cook only leaves by doing Go home. If the fridge had no eggs for them and they held nothing,
// the card does send them home. They only shrug at it over something that they hold.
pub spec fn leaves_by_the_card(
  cook: Cook,
  activity: Activity,
  custody: Custody,
  food: Food,
  is_home: Bool,
) -> Bool {
  match activity {
    :home => is_home
    :work(:go_home) => is_home or has_eggs_for(cook, food)
    :shrug(:go_home, _) => not is_home and not holds_nothing(cook, custody)
    else => not is_home
  }
}

// Whether it's this pan that the card tells the cook to wash. Of two in hand, Wash pan is the
// iron's.
pub spec fn washes(card: Card, pan: Pan, cook: Cook, custody: Custody) -> Bool {
  match pan {
    :iron => card == :wash_iron or (card == :wash_pan and custody.holder(:iron) == cook)
    :copper => card == :wash_copper or (card == :wash_pan and custody.holder(:iron) != cook)
  }
}

// A holder gives up a utensil by finishing its Wash card, and the aisle by stepping out of it.
pub spec fn gives_up(
  thing: Thing,
  custody: Custody,
  activity: Activity,
  before: Worker,
  after: Worker,
) -> Bool {
  holder = custody.holder(thing) else return false
  has_finished = after.cards_done > before.cards_done
  match thing {
    :iron => activity is :work(card) and washes(card, :iron, holder, custody) and has_finished
    :copper => activity is :work(card) and washes(card, :copper, holder, custody) and has_finished
    :whisk => activity == :work(:wash_whisk) and has_finished
    :aisle => activity is :walk(_) and not is_in_aisle(after.spot)
  }
}

pub spec fn has_set(pan: Pan, food: Food, setup: Setup) -> Bool {
  food.pan(pan) is :cooking(ticks) and setup.heat(pan).sets_at <= ticks
}

pub spec fn is_due_to_burn(pan: Pan, food: Food, setup: Setup) -> Bool {
  food.pan(pan) is :cooking(ticks) and ticks + 1 >= setup.heat(pan).burns_at
}

pub spec fn has_burnt(pan: Pan, before: Food, after: Food) -> Bool {
  before.pan(pan) is :cooking(_) and after.pan(pan) == :ruined
}

pub spec fn is_turned_out(pan: Pan, before: Food, after: Food) -> Bool {
  before.pan(pan) is :cooking(_) and after.pan(pan) == :dirty
}

// An omelet that has cooked for so many ticks may be served if it has set, or else washed away.
pub spec fn takes_off(
  pan: Pan,
  ticks: Int,
  custody: Custody,
  activity: Activity,
  left: PanState,
  setup: Setup,
) -> Bool {
  holder = custody.holder(pan.thing) else return false
  match left {
    :dirty => activity == :work(:serve) and ticks >= setup.heat(pan).sets_at
    :clean => activity is :work(card) and washes(card, pan, holder, custody)
    else => false
  }
}

// Whether a cook who is on a Serve card had an omelet ready, with passengers still to feed, and has
// turned out neither that one nor their other one.
pub spec fn passes_over(
  cook: Cook,
  activity: Activity,
  custody: Custody,
  before: Food,
  after: Food,
  setup: Setup,
) -> Bool {
  activity is :watch | :work(:serve) | :shrug(:serve, _)
    and after.omelets() < omelets_ordered
    and (any pan: Pan {
      custody.holder(pan.thing) == cook and has_set(pan, before, setup)
    })
    and not any pan: Pan {
      custody.holder(pan.thing) == cook and is_turned_out(pan, before, after)
    }
}

// Whether a cook with two omelets ready has turned out the one that could have waited longer, or on
// a tie the copper pan's.
pub spec fn serves_out_of_turn(custody: Custody, before: Food, after: Food, setup: Setup) -> Bool {
  (:cooking(iron), :cooking(copper)) = (before.pan(:iron), before.pan(:copper)) else return false
  is_iron_due_first = setup.iron.burns_at - iron <= setup.copper.burns_at - copper
  custody.holder(:iron) == custody.holder(:copper)
    and iron >= setup.iron.sets_at
    and copper >= setup.copper.sets_at
    and is_turned_out(if is_iron_due_first { :copper } else { :iron }, before, after)
}

// Whether the cook's hands, carton, bowl, jug and omelets have changed only by their own work at a
// card that uses them.
pub spec fn keeps_own_eggs(cook: Cook, activity: Activity, before: Food, after: Food) -> Bool {
  (was, now) = (before.supply_for(cook), after.supply_for(cook))
  (now.unused == was.unused or activity == :work(:fetch_eggs))
    and (after.carried_by(cook) == before.carried_by(cook)
      or activity is :work(:fetch_eggs | :crack))
    and (now.in_bowl == was.in_bowl or activity is :work(:crack | :whisk))
    and (now.in_jug == was.in_jug or activity is :work(:whisk | :cook))
    and (now.omelets == was.omelets or activity == :work(:serve))
}

// What cooks can do to the food, as against the stove: they pour raw eggs, and burn none.
pub spec fn is_work_of_cooks(before: Food, after: Food) -> Bool {
  after.comes_after(before)
    and after.lost_to(:burnt) == before.lost_to(:burnt)
    and after.omelets() <= max(before.omelets(), omelets_ordered)
    and after.omelets()
      == before.omelets() + Pan.all.count(pan => is_turned_out(pan, before, after))
    and every pan: Pan {
      if before.pan(pan) == :clean and after.pan(pan) is :cooking(ticks) { ticks == 0 }
    }
}
