// Who holds each thing, and who is waiting for it.
import ./crew { Cook, PerCook, Thing }

// `since` is the tick at which the cook began to wait.
pub data Wait { thing: Thing, since: Int }

// Each thing has room for one holder, so it can't have two.
pub type Custody { holders: [Cook?; 4], waits: PerCook<Wait?> }
  // Nobody waits for what they already hold.
  claim every cook: Cook {
    if @wait_of(cook) is some(wait) { @holder(wait.thing) != cook }
  }

pub fn Custody.new() -> Custody {
  Custody { holders: [none, none, none, none], waits: [none, none, none] }
}

pub fn Custody.holder(self, thing: Thing) -> Cook? { @holders[Int(thing)] }

pub fn Custody.wait_of(self, cook: Cook) -> Wait? { @waits[Int(cook)] }

// The cook who holds what this one is waiting for.
pub fn Custody.blocker(self, cook: Cook) -> Cook? {
  wait = try @wait_of(cook)
  @holder(wait.thing)
}

// Whether the cook is waiting for the thing, and has waited longer than every other who is, or just
// as long and is the senior.
pub spec fn Custody.is_first_in_line(self, cook: Cook, thing: Thing) -> Bool {
  wait = @wait_of(cook) else return false
  wait.thing == thing and every rival: Cook {
    if @wait_of(rival) is some(other) and other.thing == thing {
      wait.since < other.since or (wait.since == other.since and Int(cook) <= Int(rival))
    }
  }
}

// Whether a thing that came free has gone to whoever was first in line before. If there was no
// line, those who ask for it now are tied, and nobody who's left waiting is senior to its new
// holder.
pub spec fn Custody.went_to_first_in_line(self, thing: Thing, before: Custody) -> Bool {
  if any cook: Cook { before.wait_of(cook)?.thing == thing } {
    @holder(thing) is some(holder) and before.is_first_in_line(holder, thing)
  } else {
    every cook: Cook {
      if @wait_of(cook)?.thing == thing {
        @holder(thing) is some(holder) and Int(holder) < Int(cook)
      }
    }
  }
}

// Every cook asks for what they need, and only then is anything handed out, so that being asked
// about first is no advantage.
pub fn Custody.share_out(edit self, needs: PerCook<Thing?>, now: Int) {
  claim every thing: Thing {
    if old @holder(thing) is not none { @holder(thing) == old @holder(thing) }
  }

  claim every cook: Cook {
    match old @wait_of(cook) {
      some(wait) =>
        @wait_of(cook) == wait or (@wait_of(cook) is none and @holder(wait.thing) == cook)
      none => if @wait_of(cook) is some(wait) { wait.since == now }
    }
  }

  claim every cook: Cook {
    if old @wait_of(cook) is some(wait) and wait.since < now and old @holder(wait.thing) is none {
      if (old self).is_first_in_line(cook, wait.thing) { @holder(wait.thing) == cook }
    }
  }

  claim if every cook: Cook {
    if old @wait_of(cook) is some(wait) { wait.since < now }
  } {
    every thing: Thing {
      if old @holder(thing) is none { @went_to_first_in_line(thing, old self) }
    }
  }

  claim every cook: Cook { (@wait_of(cook) is none) == (@blocker(cook) is none) }

  // Each cook gets what they need or waits for it, and gets nothing else.
  claim every cook: Cook {
    wanted = old @wait_of(cook)?.thing else needs[Int(cook)]
    every thing: Thing {
      (@wait_of(cook)?.thing == thing) == (wanted == thing and @holder(thing) != cook)
        and if @holder(thing) == cook { wanted == thing or old @holder(thing) == cook }
    }
  }

  for cook in Cook.all {
    if needs[Int(cook)] is some(thing) { @ask(cook, thing, now) }
  }

  // Those who have only just asked are behind whoever was first in line already.
  prove every cook: Cook {
    if old @wait_of(cook) is some(wait)
        and wait.since < now
        and (old self).is_first_in_line(cook, wait.thing) {
      @is_first_in_line(cook, wait.thing)
    }
  }

  for thing in Thing.all { @hand_out(thing) }
}

// Asking again changes nothing, so it can't cost a cook their place in line.
pub fn Custody.ask(edit self, cook: Cook, thing: Thing, now: Int) {
  claim every any_thing: Thing { @holder(any_thing) == old @holder(any_thing) }
  claim every other: Cook {
    if other == cook and old @wait_of(cook) is none and @holder(thing) != cook {
      @wait_of(other) == Wait { thing, since: now }
    } else {
      @wait_of(other) == old @wait_of(other)
    }
  }

  if @wait_of(cook) is none and @holder(thing) != cook {
    @waits[Int(cook)] = Wait { thing, since: now }
  }
}

// Only its holder can put a thing back.
pub fn Custody.put_back(edit self, cook: Cook, thing: Thing) {
  claim every other: Cook { @wait_of(other) == old @wait_of(other) }
  claim every other: Thing {
    if other == thing and old @holder(thing) == cook {
      @holder(other) is none
    } else {
      @holder(other) == old @holder(other)
    }
  }

  if @holder(thing) == cook { @holders[Int(thing)] = none }
}

// If the thing is free, this gives it to the cook who has waited longest.
pub fn Custody.hand_out(edit self, thing: Thing) {
  claim every other: Thing {
    if other != thing or old @holder(other) is not none { @holder(other) == old @holder(other) }
  }

  claim every cook: Cook {
    if old @holder(thing) is none and (old self).is_first_in_line(cook, thing) {
      @holder(thing) == cook and @wait_of(cook) is none
    } else {
      @wait_of(cook) == old @wait_of(cook)
        and (@holder(thing) == cook) == (old @holder(thing) == cook)
    }
  }

  // Nobody is left waiting for a thing that's free.
  claim every cook: Cook {
    if @wait_of(cook)?.thing == thing { @holder(thing) is not none }
  }

  if @holder(thing) is not none { return }
  cook = @first_in_line(thing) else return
  @waits[Int(cook)] = none
  @holders[Int(thing)] = cook
}

fn Custody.first_in_line(self, thing: Thing) -> Cook? {
  claim match result {
    some(cook) => @is_first_in_line(cook, thing)
    none => every cook: Cook { @wait_of(cook)?.thing != thing }
  }

  var first: Cook? = none, earliest = 0
  for cook in Cook.all {
    wait = @wait_of(cook) else continue
    if wait.thing == thing and (first is none or wait.since < earliest) {
      (first, earliest) = (cook, wait.since)
    }
  }

  first
}
