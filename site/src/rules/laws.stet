// The laws that every tick keeps, by subject, each followed by its terms. `Kitchen.advance` claims
// them. None of this runs, and it's kept apart from the code that it judges, so that one slip can't
// change both.
import ./cards { Card, Plan, ticks_for }
import ./circle { is_deadlocked, holdup_of }
import ./crew { Cook, Need, PerCook, Thing }
import ./custody { Custody }
import ./food { Food, Pan, PanState, eggs_per_omelet }
import ./kitchen { Activity, Kitchen, Worker }
import ./setup { Setup, is_in_aisle, omelets_ordered }

// The cooks.

// Whether just those cooks who are waiting are shown to be, each for the right things and holders.
pub spec fn shows_real_waits(activities: PerCook<Activity>, custody: Custody) -> Bool {
  every cook: Cook {
    match activities[Int(cook)] {
      :wait(holdup) => holdup.cook == cook and holdup.is_real(custody)
      else => custody.wait_of(cook) is none
    }
  }
}

pub spec fn all_follow_routines(
  activities: PerCook<Activity>,
  before: Kitchen,
  after: Kitchen,
  setup: Setup,
  plan: Plan,
) -> Bool {
  every cook: Cook {
    follows_routine(
      cook,
      activities[Int(cook)],
      before.worker(cook),
      after.worker(cook),
      setup,
      plan,
    )
  }
}

// A cook takes their cards in order, over and over. They walk to each a spot at a time, and work on
// it there for just as long as it takes. One who waits, watches or has gone home gets no further.
pub spec fn follows_routine(
  cook: Cook,
  activity: Activity,
  before: Worker,
  after: Worker,
  setup: Setup,
  plan: Plan,
) -> Bool {
  if before.is_home { return activity == :home and after == before }
  routine = plan.routine(cook)
  if routine.is_empty() { return activity == :idle and after == before }
  card = routine[before.cards_done % routine.size]
  goal = setup.spot(card.station)
  has_turned_card =
    after.spot == goal and after.cards_done == before.cards_done + 1 and after.ticks_worked == 0
  match activity {
    :idle | :home => false
    :wait(_) => after == before
    :watch => card == :serve and before.spot == goal and after == before
    :shrug(shown, _) => shown == card and before.spot == goal and has_turned_card
    :walk(shown) => shown == card
      and before.spot != goal
      and after.spot == (if before.spot < goal { before.spot + 1 } else { before.spot - 1 })
      and after.cards_done == before.cards_done
      and after.ticks_worked == before.ticks_worked
    :work(shown) => shown == card
      and before.spot == goal
      and if before.ticks_worked + 1 >= ticks_for(card, cook) {
        has_turned_card
      } else {
        after.spot == goal
          and after.cards_done == before.cards_done
          and after.ticks_worked == before.ticks_worked + 1
      }
  }
}

// Nobody uses a utensil that isn't theirs.
pub spec fn all_are_equipped(activities: PerCook<Activity>, custody: Custody) -> Bool {
  every cook: Cook { is_equipped(cook, activities[Int(cook)], custody) }
}

// Whether the cook holds the utensil that this takes, if it takes one.
pub spec fn is_equipped(cook: Cook, activity: Activity, custody: Custody) -> Bool {
  match activity {
    :work(:fetch_whisk | :whisk | :wash_whisk) => custody.holder(:whisk) == cook
    :work(:fetch_iron | :wash_iron) => custody.holder(:iron) == cook
    :work(:fetch_copper | :wash_copper) => custody.holder(:copper) == cook
    :work(:fetch_any_pan | :cook | :serve | :wash_pan) | :watch =>
      custody.holder(:iron) == cook or custody.holder(:copper) == cook
    else => true
  }
}

// Going home.

pub spec fn all_leave_by_the_card(
  activities: PerCook<Activity>,
  before: Kitchen,
  after: Kitchen,
) -> Bool {
  every cook: Cook {
    leaves_by_the_card(
      cook,
      activities[Int(cook)],
      before.custody,
      before.food,
      after.is_home(cook),
    )
  }
}

// A cook only leaves by doing Go home. If the fridge had no eggs for them and they held nothing,
// the card does send them home. They only shrug at it over something that they hold.
pub spec fn leaves_by_the_card(
  cook: Cook,
  activity: Activity,
  custody: Custody,
  food: Food,
  is_home: Bool,
) -> Bool {
  match activity {
    :home => is_home
    :work(:go_home) => is_home or has_eggs_for(cook, food)
    :shrug(:go_home, _) => not is_home and not holds_nothing(cook, custody)
    else => not is_home
  }
}

// A cook who has gone home stays there, and does nothing.
pub spec fn nobody_comes_back(
  activities: PerCook<Activity>,
  before: Kitchen,
  after: Kitchen,
) -> Bool {
  every cook: Cook {
    if before.is_home(cook) {
      activities[Int(cook)] == :home and after.worker(cook) == before.worker(cook)
    }
  }
}

// Nobody shrugs at Go home while the fridge has eggs for them.
pub spec fn looking_in_is_no_shrug(activities: PerCook<Activity>, food: Food) -> Bool {
  every cook: Cook {
    if activities[Int(cook)] is :shrug(:go_home, _) { not has_eggs_for(cook, food) }
  }
}

// Whether the fridge has eggs for the cook. `Food.supply_for` claims which of its eggs those are.
pub spec fn has_eggs_for(cook: Cook, food: Food) -> Bool { food.supply_for(cook).unused > 0 }

pub spec fn holds_nothing(cook: Cook, custody: Custody) -> Bool {
  every thing: Thing { custody.holder(thing) != cook }
}

// Who holds what, and who waits for it.

// Nobody is handed a thing that they have no use for.
pub spec fn things_go_only_where_needed(
  before: Kitchen,
  after: Kitchen,
  setup: Setup,
  plan: Plan,
) -> Bool {
  every thing: Thing {
    if after.custody.holder(thing) is some(cook) and before.custody.holder(thing) != cook {
      after.calls_for(cook, thing, setup, plan)
    }
  }
}

// Fetch any pan never gives a cook a second pan.
pub spec fn any_pan_is_never_a_second(before: Kitchen, after: Kitchen, plan: Plan) -> Bool {
  every cook: Cook {
    if after.card(cook, plan) == Card.fetch_any_pan and holds_both_pans(cook, after.custody) {
      holds_both_pans(cook, before.custody)
    }
  }
}

pub spec fn holds_both_pans(cook: Cook, custody: Custody) -> Bool {
  custody.holder(:iron) == cook and custody.holder(:copper) == cook
}

// A thing stays with its holder until they give it up. Then it goes to the cook who has waited
// longest, even if the one who gave it up wants it straight back.
pub spec fn things_pass_in_turn(
  activities: PerCook<Activity>,
  before: Kitchen,
  after: Kitchen,
  needs: PerCook<Need?>,
) -> Bool {
  every thing: Thing {
    if before.custody.holder(thing) is some(holder)
        and not gives_up(
          thing,
          before.custody,
          activities[Int(holder)],
          before.worker(holder),
          after.worker(holder),
        ) {
      after.custody.holder(thing) == holder
    } else {
      after.custody.went_to_first_in_line(thing, before.custody, needs)
    }
  }
}

// A holder gives up a utensil by finishing its Wash card, and the aisle by stepping out of it.
pub spec fn gives_up(
  thing: Thing,
  custody: Custody,
  activity: Activity,
  before: Worker,
  after: Worker,
) -> Bool {
  holder = custody.holder(thing) else return false
  has_finished = after.cards_done > before.cards_done
  match thing {
    :iron => activity is :work(card) and washes(card, :iron, holder, custody) and has_finished
    :copper => activity is :work(card) and washes(card, :copper, holder, custody) and has_finished
    :whisk => activity == :work(:wash_whisk) and has_finished
    :aisle => activity is :walk(_) and not is_in_aisle(after.spot)
  }
}

// Whether it's this pan that the card tells the cook to wash. Of two in hand, Wash pan is the
// iron's.
pub spec fn washes(card: Card, pan: Pan, cook: Cook, custody: Custody) -> Bool {
  match pan {
    :iron => card == :wash_iron or (card == :wash_pan and custody.holder(:iron) == cook)
    :copper => card == :wash_copper or (card == :wash_pan and custody.holder(:iron) != cook)
  }
}

// A wait is timed from when it really began, and it ends only when the cook gets what they need.
pub spec fn waits_are_timed_truly(before: Kitchen, after: Kitchen) -> Bool {
  every cook: Cook {
    match before.custody.wait_of(cook) {
      some(wait) => after.custody.wait_of(cook) == wait
        or (after.custody.wait_of(cook) is none and after.custody.has(cook, wait.need))
      none => if after.custody.wait_of(cook) is some(wait) { wait.since == after.tick }
    }
  }
}

// Cooks who wait on each other in a circle never get out of it, and their waits never change.
pub spec fn circles_last(before: Custody, after: Custody) -> Bool {
  every group: PerCook<Bool> {
    if is_deadlocked(before, group) {
      is_deadlocked(after, group) and every cook: Cook {
        if group[Int(cook)] { holdup_of(after, cook) == holdup_of(before, cook) }
      }
    }
  }
}

// A standstill is for ever: nobody moves, nothing changes hands, and nothing more is served.
pub spec fn standstills_last(before: Kitchen, after: Kitchen, plan: Plan) -> Bool {
  if before.is_stuck(plan) {
    after.is_stuck(plan)
      and after.custody == before.custody
      and after.food.omelets() == before.food.omelets()
      and every cook: Cook { after.worker(cook) == before.worker(cook) }
  }
}

// The stove.

// An omelet cooks from the tick in which it's poured, wherever the cooks are, until it burns.
pub spec fn omelets_keep_cooking(before: Food, after: Food, setup: Setup) -> Bool {
  every pan: Pan {
    match (before.pan(pan), after.pan(pan)) {
      (:cooking(earlier), :cooking(later)) =>
        later == earlier + 1 and later < setup.heat(pan).burns_at
      (_, :cooking(ticks)) => ticks == 1
      else => true
    }
  }
}

// It burns on the very tick that its time comes, and its eggs are counted as burnt. Until then only
// its cook can take it off.
pub spec fn omelets_burn_on_time(
  activities: PerCook<Activity>,
  before: Kitchen,
  after: Kitchen,
  setup: Setup,
) -> Bool {
  (was, now, custody) = (before.food, after.food, before.custody)
  burnt = Pan.all.count(pan => has_burnt(pan, was, now))
  now.lost_to(:burnt) == was.lost_to(:burnt) + eggs_per_omelet * burnt and every pan: Pan {
    if was.pan(pan) is :cooking(ticks) and now.pan(pan) is not :cooking(_) {
      (is_due_to_burn(pan, was, setup) and has_burnt(pan, was, now))
        or (custody.holder(pan.thing) is some(holder)
          and takes_off(pan, ticks, custody, activities[Int(holder)], now.pan(pan), setup))
    }
  }
}

pub spec fn is_due_to_burn(pan: Pan, food: Food, setup: Setup) -> Bool {
  food.pan(pan) is :cooking(ticks) and ticks + 1 >= setup.heat(pan).burns_at
}

pub spec fn has_burnt(pan: Pan, before: Food, after: Food) -> Bool {
  before.pan(pan) is :cooking(_) and after.pan(pan) == :ruined
}

// An omelet that has cooked for so many ticks may be served if it has set, or else washed away.
pub spec fn takes_off(
  pan: Pan,
  ticks: Int,
  custody: Custody,
  activity: Activity,
  left: PanState,
  setup: Setup,
) -> Bool {
  holder = custody.holder(pan.thing) else return false
  match left {
    :dirty => activity == :work(:serve) and ticks >= setup.heat(pan).sets_at
    :clean => activity is :work(card) and washes(card, pan, holder, custody)
    else => false
  }
}

// What the player sees is what the cook finds. An omelet is served just if it's turned out in a
// tick that began with it on the stove, and then it was ready as that tick began.
pub spec fn only_ready_omelets_are_served(before: Food, after: Food, setup: Setup) -> Bool {
  after.omelets() == before.omelets() + Pan.all.count(pan => is_turned_out(pan, before, after))
    and every pan: Pan {
      if is_turned_out(pan, before, after) { has_set(pan, before, setup) }
    }
}

pub spec fn is_turned_out(pan: Pan, before: Food, after: Food) -> Bool {
  before.pan(pan) is :cooking(_) and after.pan(pan) == :dirty
}

pub spec fn has_set(pan: Pan, food: Food, setup: Setup) -> Bool {
  food.pan(pan) is :cooking(ticks) and setup.heat(pan).sets_at <= ticks
}

// A cook who's on a Serve card, and has an omelet ready, turns one out.
pub spec fn nobody_passes_over_an_omelet(
  activities: PerCook<Activity>,
  before: Kitchen,
  after: Kitchen,
  setup: Setup,
) -> Bool {
  every cook: Cook {
    not passes_over(cook, activities[Int(cook)], before.custody, before.food, after.food, setup)
  }
}

// Whether a cook who is on a Serve card had an omelet ready, with passengers still to feed, and has
// turned out neither that one nor their other one.
pub spec fn passes_over(
  cook: Cook,
  activity: Activity,
  custody: Custody,
  before: Food,
  after: Food,
  setup: Setup,
) -> Bool {
  activity is :watch | :work(:serve) | :shrug(:serve, _)
    and after.omelets() < omelets_ordered
    and (any pan: Pan {
      custody.holder(pan.thing) == cook and has_set(pan, before, setup)
    })
    and not any pan: Pan {
      custody.holder(pan.thing) == cook and is_turned_out(pan, before, after)
    }
}

// Whether a cook with two omelets ready has turned out the one that could have waited longer, or on
// a tie the copper pan's.
pub spec fn serves_out_of_turn(custody: Custody, before: Food, after: Food, setup: Setup) -> Bool {
  (:cooking(iron), :cooking(copper)) = (before.pan(:iron), before.pan(:copper)) else return false
  is_iron_due_first = setup.iron.burns_at - iron <= setup.copper.burns_at - copper
  custody.holder(:iron) == custody.holder(:copper)
    and iron >= setup.iron.sets_at
    and copper >= setup.copper.sets_at
    and is_turned_out(if is_iron_due_first { :copper } else { :iron }, before, after)
}

// No omelet burns while its cook is serving another that had time to spare.
pub spec fn none_burns_for_one_that_could_wait(
  before: Kitchen,
  after: Kitchen,
  setup: Setup,
) -> Bool {
  every served: Pan {
    every lost: Pan {
      if is_turned_out(served, before.food, after.food)
          and has_burnt(lost, before.food, after.food)
          and before.custody.holder(served.thing) == before.custody.holder(lost.thing) {
        is_due_to_burn(served, before.food, setup)
      }
    }
  }
}

// The eggs.

// If cooks have their own eggs, none passes between them. Each cook's add up to their carton, as
// Food claims, and nobody else's work can change what they have.
pub spec fn all_keep_own_eggs(activities: PerCook<Activity>, before: Food, after: Food) -> Bool {
  if after.stock is :apiece(_) {
    every cook: Cook { keeps_own_eggs(cook, activities[Int(cook)], before, after) }
  }
}

// Whether the cook's hands, carton, bowl, jug and omelets have changed only by their own work at a
// card that uses them.
pub spec fn keeps_own_eggs(cook: Cook, activity: Activity, before: Food, after: Food) -> Bool {
  (was, now) = (before.supply_for(cook), after.supply_for(cook))
  (now.unused == was.unused or activity == :work(:fetch_eggs))
    and (after.carried_by(cook) == before.carried_by(cook)
      or activity is :work(:fetch_eggs | :crack))
    and (now.in_bowl == was.in_bowl or activity is :work(:crack | :whisk))
    and (now.in_jug == was.in_jug or activity is :work(:whisk | :cook))
    and (now.omelets == was.omelets or activity == :work(:serve))
}

// What cooks can do to the food, as against the stove: they pour raw eggs, and burn none.
pub spec fn is_work_of_cooks(before: Food, after: Food) -> Bool {
  after.comes_after(before)
    and after.lost_to(:burnt) == before.lost_to(:burnt)
    and after.omelets() <= max(before.omelets(), omelets_ordered)
    and after.omelets()
      == before.omelets() + Pan.all.count(pan => is_turned_out(pan, before, after))
    and every pan: Pan {
      if before.pan(pan) == :clean and after.pan(pan) is :cooking(ticks) { ticks == 0 }
    }
}
