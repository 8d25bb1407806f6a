// Puts times and events into words.
import ./rules/cards { Card }
import ./rules/circle { Obstacle }
import ./rules/crew { Cook, Thing }
import ./rules/food { Mishap }
import ./rules/kitchen { Activity }
import ./rules/setup { Setup, ticks_per_minute }

// The time of day at a tick, such as "10:45".
pub fn clock_time(setup: Setup, tick: Int) -> Text {
  minute = 12 * 60 - setup.minutes_to_noon + tick / ticks_per_minute
  "{minute / 60}:{(minute % 60).zero_pad(2)}"
}

pub fn minutes(ticks: Int) -> Text { (F64(ticks) / F64(ticks_per_minute)).to_fixed(1) }

pub fn loss(mishap: Mishap, eggs: Int) -> Text { "{eggs} eggs {mishap.label}" }

pub fn names(cooks: [Cook]) -> Text {
  labels = cooks.map(cook => cook.label)
  if labels.size < 2 { return labels.join("") }
  "{labels[..labels.size - 1].join(", ")} and {labels[labels.size - 1]}"
}

// This follows a cook's name.
pub fn doing(activity: Activity) -> Text {
  match activity {
    :idle => "stands by"
    :home => "has gone home"
    :walk(card) => "walks to the {card.station.name}"
    :work(card) => working_on(card)
    :watch => "watches the omelet set"
    :shrug(_, excuse) => "shrugs: {excuse.label}"
    :wait(holdup) => words_for(holdup.obstacle).activity
  }
}

// Each place that tells of a wait has its own words for it.
pub data WaitWords {
  // This follows the name of the cook who's waiting.
  activity: Text,
  // This follows "waits for", in a circle or on the ending's card.
  awaited: Text,
  // This has to fit on a bar of the timeline.
  caption: Text,
  // These are two columns of the table of waits.
  thing: Text,
  held_by: Text,
}

pub fn words_for(obstacle: Obstacle) -> WaitWords {
  match obstacle {
    :held(thing, holder) => words_for_thing(thing, holder)
    :both_pans(iron, copper) => words_for_any_pan(iron, copper)
  }
}

fn words_for_thing(thing: Thing, holder: Cook) -> WaitWords {
  awaited = if thing == :aisle {
    "{holder.label} to leave the aisle"
  } else {
    "{holder.label}'s {thing.label}"
  }

  WaitWords {
    activity: "waits for the {thing.label}, which {holder.label} has",
    awaited,
    caption: awaited,
    thing: thing.label,
    held_by: holder.label,
  }
}

fn words_for_any_pan(iron: Cook, copper: Cook) -> WaitWords {
  awaited = "{iron.label}'s iron pan or {copper.label}'s copper pan"
  if iron == copper {
    return WaitWords {
      activity: "waits for any pan, and {iron.label} has both",
      awaited,
      caption: "any pan: {iron.label}'s",
      thing: "any pan",
      held_by: "{iron.label} (both)",
    }
  }

  WaitWords {
    activity: "waits for any pan, which {iron.label} and {copper.label} have",
    awaited,
    caption: "any pan: {iron.label}'s or {copper.label}'s",
    thing: "any pan",
    held_by: "{iron.label} (iron), {copper.label} (copper)",
  }
}

table working_on(card: Card) -> Str {
  :fetch_eggs    => "takes two eggs"
  :fetch_whisk   => "takes the whisk"
  :fetch_iron    => "takes the iron pan"
  :fetch_copper  => "takes the copper pan"
  :fetch_any_pan => "takes or keeps a pan"
  :crack         => "cracks two eggs"
  :whisk         => "whisks the bowl"
  :cook          => "pours an omelet"
  :serve         => "turns out the pan"
  :wash_whisk    => "washes the whisk"
  :wash_iron     => "washes the iron pan"
  :wash_copper   => "washes the copper pan"
  :wash_pan      => "washes a pan"
  :go_home       => "looks in the fridge"
}

pub table instructions(card: Card) -> Str {
  :fetch_eggs                => "Take two eggs from the fridge, or at the weekend from your own carton. Hands hold four, and any more are dropped."
  :fetch_whisk               => "Take the whisk, waiting as long as it takes. Keep it until you wash it."
  :fetch_iron                => "Take the slow, forgiving pan, waiting as long as it takes. Keep it until you wash it."
  :fetch_copper              => "Take the quick, fierce pan, waiting as long as it takes. Keep it until you wash it."
  :fetch_any_pan             => "Wait in both pans' lines, and take the first that you're offered, or the iron one if both are free. If you already hold a pan, take nothing."
  :crack                     => "Crack two of your eggs into the shared bowl, or at the weekend your own. If it's full, they spill."
  :whisk                     => "Beat the whole bowl and tip it into the jug. At the weekend, use your own of each. A dirty whisk spoils it."
  :cook                      => "Pour two eggs into your pan from the shared jug, or at the weekend your own, and leave it on the stove. They stick to a dirty pan."
  :serve                     => "Wait for your omelet to set, and send it out. If two are ready, take the one that will burn first, or on a tie the iron pan's. A ruined one goes in the bin."
  :wash_whisk                => "Clean the whisk and hang it up for the next cook."
  :wash_iron or :wash_copper => "Clean the pan, omelet and all, and hang it up for the next cook."
  :wash_pan                  => "Clean whichever pan you hold, omelet and all, and hang it up. If you hold both, it's the iron one."
  :go_home                   => "Look in the fridge. While it has eggs for you, go on to your next card. Once it has none, go home for the rest of service. At the weekend only your own carton matters. Eggs in your hands, bowl or jug don't keep you at work, but a pan or the whisk does, until you've washed it."
}

expect clock_time(Setup { minutes_to_noon: 140 }, 259) == "10:05"
expect clock_time(Setup { minutes_to_noon: 66 }, 660) == "12:00"
expect minutes(676) == "67.6"
expect names([:gus]) == "Gus" and names([:dot, :mei]) == "Dot and Mei"
expect names(Cook.all) == "Dot, Gus and Mei"
