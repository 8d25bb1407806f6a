// The proofs that cooks who wait on each other in a circle never get out of it. None of this runs.
import ./cards { Plan }
import ./circle { holdup_of }
import ./crew { Cook, Thing }
import ./custody { Custody }
import ./kitchen { Kitchen }
import ./laws { circles_last }
import ./setup { Setup }

// A cook whose holders are all waiting can't have been handed anything.
pub proof fn nobody_frees_a_circle(before: Custody, after: Custody) {
  require every thing: Thing {
    if before.holder(thing) is some(holder) and before.wait_of(holder) is not none {
      after.holder(thing) == holder
    }
  }

  require every cook: Cook {
    if before.wait_of(cook) is some(wait) {
      after.wait_of(cook) == wait or after.has(cook, wait.need)
    }
  }

  claim circles_last(before, after)
}

// A tick later, each cook who was named is waiting for the same things from the same holders.
pub proof fn nobody_named_gets_out(kitchen: Kitchen, setup: Setup, plan: Plan) {
  require kitchen.is_shared_out(setup, plan) and kitchen.has_room_to_count()

  spec later = kitchen.advanced(setup, plan).0
  claim every holdup in circle.find(kitchen.custody) { holdup.is_real(later.custody) }
  claim circle.find(kitchen.custody).is_empty()
    or circle.find(later.custody) == circle.find(kitchen.custody)

  // `find` only goes by each cook's holdup, so it's enough that those stay as they were.
  spec holdups = circle.find(kitchen.custody)
  prove every holdup in holdups { holdup_of(kitchen.custody, holdup.cook) == holdup }
  prove every holdup in holdups { holdup_of(later.custody, holdup.cook) == holdup }
  proof same_holdups_same_circle(kitchen.custody, later.custody)
}

proof fn same_holdups_same_circle(before: Custody, after: Custody) {
  require every holdup in circle.find(before) { holdup_of(after, holdup.cook) == holdup }
  claim circle.find(before).is_empty() or circle.find(after) == circle.find(before)
}
