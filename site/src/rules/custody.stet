// Who holds each thing, and who is waiting for it.
import ./crew { Cook, Need, PerCook, Thing }

// `since` is the tick at which the cook began to wait.
pub data Wait { need: Need, since: Int }

// Each thing has room for one holder, so it can't have two.
pub type Custody { holders: [Cook?; 4], waits: PerCook<Wait?> }
  // Nobody waits for what they already hold.
  claim every cook: Cook {
    if @wait_of(cook) is some(wait) { not @has(cook, wait.need) }
  }

pub fn Custody.new() -> Custody {
  Custody { holders: [none, none, none, none], waits: [none, none, none] }
}

pub fn Custody.holder(self, thing: Thing) -> Cook? { @holders[Int(thing)] }

pub fn Custody.wait_of(self, cook: Cook) -> Wait? { @waits[Int(cook)] }

pub fn Custody.has(self, cook: Cook, need: Need) -> Bool {
  match need {
    :the(thing) => @holder(thing) == cook
    :any_pan => @holder(:iron) == cook or @holder(:copper) == cook
  }
}

// A cook who waits for any pan is in both pans' lines.
pub spec fn Custody.is_in_line(self, cook: Cook, thing: Thing) -> Bool {
  @wait_of(cook) is some(wait) and wait.need.is_met_by(thing)
}

// Whether the cook is waiting, and all that would do for them is held.
pub spec fn Custody.is_blocked(self, cook: Cook) -> Bool {
  @wait_of(cook) is not none and every thing: Thing {
    if @is_in_line(cook, thing) { @holder(thing) is not none }
  }
}

// Whether the cook has waited longer than the rival, or just as long and isn't the junior.
spec fn Custody.is_ahead(self, cook: Cook, rival: Cook) -> Bool {
  (some(wait), some(other)) = (@wait_of(cook), @wait_of(rival)) else return false
  wait.since < other.since or (wait.since == other.since and Int(cook) <= Int(rival))
}

pub spec fn Custody.is_first_in_line(self, cook: Cook, thing: Thing) -> Bool {
  @is_in_line(cook, thing) and every rival: Cook {
    if @is_in_line(rival, thing) { @is_ahead(cook, rival) }
  }
}

// Whether the cook was in line for the thing before, and hasn't left it by getting the iron pan,
// which is handed out first.
spec fn Custody.stayed_in_line(self, cook: Cook, thing: Thing, before: Custody) -> Bool {
  before.is_in_line(cook, thing)
    and not (thing == :copper and before.is_in_line(cook, :iron) and @holder(:iron) == cook)
}

// Whether a thing that came free has gone to whoever was first in line before. If there was no
// line, those who ask for it now are tied, and nobody who has to go without it is senior to its new
// holder.
pub spec fn Custody.went_to_first_in_line(
  self,
  thing: Thing,
  before: Custody,
  needs: PerCook<Need?>,
) -> Bool {
  if any cook: Cook { @stayed_in_line(cook, thing, before) } {
    @holder(thing) is some(holder)
      and @stayed_in_line(holder, thing, before)
      and every rival: Cook {
        if @stayed_in_line(rival, thing, before) { before.is_ahead(holder, rival) }
      }
  } else {
    every cook: Cook {
      took_copper_instead = thing == :iron
        and (before.wait_of(cook)?.need else needs[Int(cook)]) == Need.any_pan
        and @holder(:copper) == cook
        and before.holder(:copper) != cook
      if @is_in_line(cook, thing) or took_copper_instead {
        @holder(thing) is some(holder) and Int(holder) < Int(cook)
      }
    }
  }
}

// Every cook asks for what they need, and only then is anything handed out, so that being asked
// about first is no advantage.
pub fn Custody.share_out(edit self, needs: PerCook<Need?>, now: Int) {
  claim every thing: Thing {
    if old @holder(thing) is not none { @holder(thing) == old @holder(thing) }
  }

  claim every cook: Cook {
    match old @wait_of(cook) {
      some(wait) => @wait_of(cook) == wait or (@wait_of(cook) is none and @has(cook, wait.need))
      none => if @wait_of(cook) is some(wait) { wait.since == now }
    }
  }

  claim every cook: Cook {
    every thing: Thing {
      if old @wait_of(cook) is some(wait) and wait.since < now and old @holder(thing) is none {
        if (old self).is_first_in_line(cook, thing) and @stayed_in_line(cook, thing, old self) {
          @holder(thing) == cook
        }
      }
    }
  }

  claim if every cook: Cook {
    if old @wait_of(cook) is some(wait) { wait.since < now }
  } {
    every thing: Thing {
      if old @holder(thing) is none { @went_to_first_in_line(thing, old self, needs) }
    }
  }

  claim every cook: Cook { @wait_of(cook) is none or @is_blocked(cook) }

  // Each cook gets what they need or waits for it.
  claim every cook: Cook {
    wanted = old @wait_of(cook)?.need else needs[Int(cook)]
    @wait_of(cook)?.need == if wanted is some(need) and @has(cook, need) { none } else { wanted }
  }

  // They get nothing else, and no more than one thing for one need.
  claim every cook: Cook {
    wanted = old @wait_of(cook)?.need else needs[Int(cook)]
    every thing: Thing {
      if @holder(thing) == cook and old @holder(thing) != cook {
        wanted is some(need) and every other: Thing {
          (need.is_met_by(other) and @holder(other) == cook) == (other == thing)
        }
      }
    }
  }

  for cook in Cook.all {
    if needs[Int(cook)] is some(need) { @ask(cook, need, now) }
  }

  // Those who have only just asked are behind whoever was first in line already.
  prove every cook: Cook {
    every thing: Thing {
      if old @wait_of(cook) is some(wait)
          and wait.since < now
          and (old self).is_first_in_line(cook, thing) {
        @is_first_in_line(cook, thing)
      }
    }
  }

  // The iron pan comes before the copper one.
  spec asked = self
  for thing in Thing.all { @hand_out(thing) }

  prove every cook: Cook {
    every thing: Thing {
      if asked.holder(thing) is none
          and asked.is_first_in_line(cook, thing)
          and @stayed_in_line(cook, thing, asked) {
        @holder(thing) == cook
      }
    }
  }
}

// Asking again changes nothing, so it can't cost a cook their place in line.
pub fn Custody.ask(edit self, cook: Cook, need: Need, now: Int) {
  claim every any_thing: Thing { @holder(any_thing) == old @holder(any_thing) }
  claim every other: Cook {
    if other == cook and old @wait_of(cook) is none and not @has(cook, need) {
      @wait_of(other) == Wait { need, since: now }
    } else {
      @wait_of(other) == old @wait_of(other)
    }
  }

  if @wait_of(cook) is none and not @has(cook, need) {
    @waits[Int(cook)] = Wait { need, since: now }
  }
}

// Only its holder can put a thing back.
pub fn Custody.put_back(edit self, cook: Cook, thing: Thing) {
  claim every other: Cook { @wait_of(other) == old @wait_of(other) }
  claim every other: Thing {
    if other == thing and old @holder(thing) == cook {
      @holder(other) is none
    } else {
      @holder(other) == old @holder(other)
    }
  }

  if @holder(thing) == cook { @holders[Int(thing)] = none }
}

// If the thing is free, this gives it to the cook who has waited longest.
pub fn Custody.hand_out(edit self, thing: Thing) {
  claim every other: Thing {
    if other != thing or old @holder(other) is not none { @holder(other) == old @holder(other) }
  }

  claim every cook: Cook {
    if old @holder(thing) is none and (old self).is_first_in_line(cook, thing) {
      @holder(thing) == cook and @wait_of(cook) is none
    } else {
      @wait_of(cook) == old @wait_of(cook)
        and (@holder(thing) == cook) == (old @holder(thing) == cook)
    }
  }

  // Nobody is left waiting for a thing that's free.
  claim every cook: Cook {
    if @is_in_line(cook, thing) { @holder(thing) is not none }
  }

  if @holder(thing) is not none { return }
  cook = @first_in_line(thing) else return
  @waits[Int(cook)] = none
  @holders[Int(thing)] = cook
}

fn Custody.first_in_line(self, thing: Thing) -> Cook? {
  claim match result {
    some(cook) => @is_first_in_line(cook, thing)
    none => every cook: Cook { not @is_in_line(cook, thing) }
  }

  var first: Cook? = none, earliest = 0
  for cook in Cook.all {
    wait = @wait_of(cook) else continue
    if wait.need.is_met_by(thing) and (first is none or wait.since < earliest) {
      (first, earliest) = (cook, wait.since)
    }
  }

  first
}
