// Finds the cooks who are waiting on each other in a circle.
import ./crew { Cook, Need, PerCook, Thing }
import ./custody { Custody }

// What a cook is waiting for, and who has it.
pub type Obstacle = held(Thing, by: Cook) | both_pans(iron: Cook, copper: Cook)

// One cook's wait, as it's seen from outside. Custody's `Wait` is their place in line.
pub data Holdup { cook: Cook, obstacle: Obstacle }

// Each thing that would end the wait, with its holder.
pub fn Holdup.holdings(self) -> List<(Thing, Cook)> {
  match @obstacle {
    :held(thing, holder) => [(thing, holder)]
    :both_pans(iron, copper) => [(Thing.iron, iron), (Thing.copper, copper)]
  }
}

pub spec fn Holdup.is_real(self, custody: Custody) -> Bool {
  need = custody.wait_of(@cook)?.need
  match @obstacle {
    :held(thing, holder) => need == Need.the(thing) and custody.holder(thing) == holder
    :both_pans(iron, copper) =>
      need == Need.any_pan and custody.holder(:iron) == iron and custody.holder(:copper) == copper
  }
}

spec fn waits_on(custody: Custody, cook: Cook, holder: Cook) -> Bool {
  any thing: Thing {
    custody.is_in_line(cook, thing) and custody.holder(thing) == holder
  }
}

// The group has someone in it, and each of its members is waiting only on other members.
pub spec fn is_deadlocked(custody: Custody, group: PerCook<Bool>) -> Bool {
  (any cook: Cook { group[Int(cook)] }) and every cook: Cook {
    if group[Int(cook)] {
      custody.is_blocked(cook) and every holder: Cook {
        if waits_on(custody, cook, holder) { group[Int(holder)] }
      }
    }
  }
}

pub spec fn named_in(holdups: [Holdup]) -> PerCook<Bool> {
  [
    holdups.any(holdup => holdup.cook == :dot),
    holdups.any(holdup => holdup.cook == :gus),
    holdups.any(holdup => holdup.cook == :mei),
  ]
}

// Each holdup is a real wait, no cook repeats, and the cooks wait only on each other. Unless one of
// them is waiting on two, each holdup leads to the next, and the last to the first.
pub spec fn is_circle(custody: Custody, holdups: [Holdup]) -> Bool {
  has_fork = holdups.any(holdup => holdup.obstacle is :both_pans(iron, copper) and iron != copper)
  every at, holdup in holdups {
    next = holdups[if at + 1 < holdups.size { at + 1 } else { 0 }]
    holdup.is_real(custody)
      and is_deadlocked(custody, named_in(holdups))
      and (has_fork or waits_on(custody, holdup.cook, next.cook))
      and every earlier in 0..at { holdups[earlier].cook != holdup.cook }
  }
}

pub fn holdup_of(custody: Custody, cook: Cook) -> Holdup? {
  wait = try custody.wait_of(cook)
  obstacle: Obstacle = match wait.need {
    :the(thing) => :held(thing, try custody.holder(thing))
    :any_pan => :both_pans(try custody.holder(:iron), try custody.holder(:copper))
  }

  Holdup { cook, obstacle }
}

// Returns the smallest group of cooks who wait only on each other, or an empty list if there's
// none. Three cooks are too few to make two circles.
pub fn find(custody: Custody) -> List<Holdup> {
  claim is_circle(custody, result)

  // No group of cooks is ever stuck on each other without a circle being named among them. So no
  // such group is smaller than the one that's named.
  claim every group: PerCook<Bool> {
    if is_deadlocked(custody, group) {
      result.size >= 2 and every holdup in result { group[Int(holdup.cook)] }
    }
  }

  pair(custody, :dot, :gus)
    else pair(custody, :dot, :mei)
    else pair(custody, :gus, :mei)
    else all_three(custody)
    else []
}

fn pair(custody: Custody, one: Cook, other: Cook) -> List<Holdup>? {
  (first, second) = (try holdup_of(custody, one), try holdup_of(custody, other))
  if first.is_only_on(other) and second.is_only_on(one) { [first, second] } else { none }
}

fn all_three(custody: Custody) -> List<Holdup>? {
  dot = try holdup_of(custody, :dot)
  (gus, mei) = (try holdup_of(custody, :gus), try holdup_of(custody, :mei))
  if dot.is_only_on(:mei) or mei.is_only_on(:gus) { [dot, mei, gus] } else { [dot, gus, mei] }
}

fn Holdup.is_only_on(self, cook: Cook) -> Bool {
  match @obstacle {
    :held(_, holder) => holder == cook
    :both_pans(iron, copper) => iron == cook and copper == cook
  }
}
