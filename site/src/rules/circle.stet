// Finds the cooks who are waiting on each other in a circle.
import ./crew { Cook, PerCook, Thing }
import ./custody { Custody }

// The cook is waiting for the thing, which the holder has.
pub data Link { cook: Cook, thing: Thing, holder: Cook }

// Each link is a real wait and leads to the next, the last leads to the first, and no cook repeats.
pub spec fn is_circle(custody: Custody, links: [Link]) -> Bool {
  every at, link in links {
    custody.wait_of(link.cook)?.thing == link.thing
      and custody.holder(link.thing) == link.holder
      and link.holder == links[if at + 1 < links.size { at + 1 } else { 0 }].cook
      and every earlier in 0..at { links[earlier].cook != link.cook }
  }
}

// The group has someone in it, and each of its members is waiting on another member.
pub spec fn is_deadlocked(custody: Custody, group: PerCook<Bool>) -> Bool {
  (any cook: Cook { group[Int(cook)] }) and every cook: Cook {
    if group[Int(cook)] { custody.blocker(cook) is some(holder) and group[Int(holder)] }
  }
}

pub fn link_from(custody: Custody, cook: Cook) -> Link? {
  wait = try custody.wait_of(cook)
  Link { cook, thing: wait.thing, holder: try custody.holder(wait.thing) }
}

// Returns the circle, or an empty list if there's none. Three cooks are too few to make two.
pub fn find(custody: Custody) -> List<Link> {
  claim is_circle(custody, result)

  // No group of cooks is ever stuck on each other without a circle being named among them.
  claim every group: PerCook<Bool> {
    if is_deadlocked(custody, group) {
      result.size >= 2 and every link in result { group[Int(link.cook)] }
    }
  }

  // A circle has at least two cooks, so Dot or Gus is in it.
  through(custody, :dot) else through(custody, :gus) else []
}

fn through(custody: Custody, cook: Cook) -> List<Link>? {
  first = try link_from(custody, cook)
  second = try link_from(custody, first.holder)
  if second.holder == cook { return [first, second] }
  third = try link_from(custody, second.holder)
  if third.holder == cook { return [first, second, third] }
  none
}
