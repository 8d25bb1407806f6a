// The week's seven puzzles. Each has its own kitchen, and routines from the manager that don't
// work.
import ./cards { Plan }
import ./food { Heat }
import ./setup { Setup }

// A day's name is used in saved games and in links, so it mustn't change.
pub table Day | label: Str | title: Str                  | par_minutes: Int | par_cards: Int {
  monday      | "Mon"      | "The standoff"              | 80               | 9
  tuesday     | "Tue"      | "Low on gas"                | 88               | 13
  wednesday   | "Wed"      | "A hook in the aisle"       | 63               | 13
  thursday    | "Thu"      | "Full blast"                | 52               | 13
  friday      | "Fri"      | "Not an egg to spare"       | 89               | 9
  saturday    | "Sat"      | "Every cook for themselves" | 70               | 27
  sunday      | "Sun"      | "After you"                 | 90               | 27
}

pub fn Day.setup(self) -> Setup {
  match self {
    :monday => Setup { minutes_to_noon: 140 }
    :tuesday => Setup {
      minutes_to_noon: 120,
      iron: Heat { sets_at: 32, burns_at: 64 },
      copper: Heat { sets_at: 22, burns_at: 40 },
    }
    :wednesday => Setup { minutes_to_noon: 90, hook: 4 }
    :thursday => Setup {
      minutes_to_noon: 68,
      iron: Heat { sets_at: 6, burns_at: 10 },
      copper: Heat { sets_at: 4, burns_at: 6 },
    }
    :friday => Setup { minutes_to_noon: 110, eggs: :shared(80), bowl_size: 2, sink: 3, hook: 1 }
    :saturday => Setup { minutes_to_noon: 85, eggs: :apiece(32) }
    :sunday => Setup { minutes_to_noon: 135, eggs: :apiece(28), hook: 4 }
  }
}

pub fn Day.managers_plan(self) -> Plan {
  code = match self {
    :monday => "ekiwbosWI-ewkbWcosC-ekwbiWosI"
    :tuesday => "ekcwbosWC-ewkbiWosI-icoossIC"
    :wednesday => "iosIewkbW-ewkbWcosC-ek"
    :thursday => "iosI-ewkbW-ecoksC"
    :friday => "eewkkbW-icoossIC-cioossCI"
    :saturday => "ewkpbosWP-epwkbosWP-epwkbosWP"
    :sunday => "ewkbWposP-ewkbWposP-ewkbWposP"
  }

  Plan.from_code(code) else panic("the manager's plans are valid")
}

pub fn Day.story(self) -> Str {
  match self {
    :monday => "Forty tourists, two pans and one whisk. The manager swears these routines will work. Open the diner and see."
    :tuesday => "Omelets take twice as long today. They cook just as well with nobody watching."
    :wednesday =>
      "Someone has hung the whisk in the aisle. Whoever waits for it will wait right there."
    :thursday =>
      "The stove is mended, and then some. Omelets set in moments, and burn a moment later."
    :friday => "Exactly eighty eggs, a bowl that holds two, and the plumber has moved the sink into the aisle."
    :saturday => "The cooks have fallen out. Each has their own carton, bowl and jug, and won't lend an egg. There are still just two pans and one whisk."
    :sunday => "They're speaking again, but still not sharing eggs. Each has 28, and the whisk is back in the aisle, where all three will want it."
  }
}

pub fn Day.hint(self) -> Str {
  match self {
    :monday => "A circle needs cooks who hold one thing while they wait for another. Wash the whisk before fetching a pan."
    :tuesday =>
      "Give each pan a cook of its own. The jug is shared, so the third cook can keep it filled."
    :wednesday => "If only one cook ever fetches the whisk, nobody waits for it. It beats a full bowl as fast as two eggs."
    :thursday => "Run errands before Cook, and not after it. A cook who's going back to wash a pan can bring eggs too."
    :friday => "The bowl has to be whisked after every Crack. One busy pan can be better than two that get in the way."
    :saturday => "Whisk four eggs at once. It takes no longer than two, and fills a cook's jug for two omelets."
    :sunday => "Agree on one pan, and let only its holder go for the whisk. The others then queue at the rack, and not in the aisle."
  }
}
