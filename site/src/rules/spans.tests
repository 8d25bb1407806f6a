import ./days { Day }
import ./plans { plan_of }
import ./service { run }

test "spans cover each tick once, with what happened in it" (by_tick: List<Cook>, end: u8) {
  var unrolled = List<Cook>()
  for span in up_to(spans(by_tick), end) {
    expect span.from == unrolled.size and span.to > span.from and unrolled.last() != span.what
    unrolled.grow_by(span.to - span.from, span.what)
  }

  expect unrolled == by_tick[..min(Int(end), by_tick.size)]
}

test "a wait is charged to each cook who held the thing during it" {
  on_gus = Link { cook: :dot, obstacle: :held(:whisk, :gus) }
  on_mei = Link { cook: :dot, obstacle: :held(:whisk, :mei) }
  by_tick: List<Activity> = [:wait(on_gus), :wait(on_mei), :wait(on_mei), :watch, :wait(on_mei)]
  expect delays(spans(by_tick))
    == [Delay { link: on_mei, times: 2, ticks: 3 }, Delay { link: on_gus, times: 1, ticks: 1 }]
}

const troubled = [
  "eioksI-icoossIC-ewkbWposP", "ewkbW-siosI-scosC", "ekbwW-iosI-coCs", "ewkbWsiosI-kbeo-Whs",
  "eewkkbW-soiosI-Icsos",
]

// This goes by the card that's on top of each cook's routine, whatever they're recorded as doing
// with it. Service is cut short at every tick, since it can end in the middle of anything.
test "wherever service stops, the card that's blamed is the first that only ever got shrugs" {
  set_time_limit(120s)
  plan = plan_of(troubled[each(0..troubled.size)])
  service = run(Setup { ..Day.all[each(0..Day.all.size)].setup(), minutes_to_noon: 15 }, plan)
  var shrugs = List<(Cook, Card, Excuse)>(), spent_time_on = Set<(Cook, Card)>()
  for tick, frame in service.frames[..service.score.ticks] {
    for cook in Cook.all {
      card = plan.routine(cook)[frame.kitchen.card_index(cook, plan) else continue]
      match frame.activity(cook) {
        :walk(_) | :wait(_) => {}
        :shrug(_, excuse) => shrugs.push((cook, card, excuse))
        else => spent_time_on.add((cook, card))
      }
    }

    expect first_futile_card(service.frames[..tick + 1])
      == shrugs.first_where(((cook, card, _)) => not spent_time_on.has((cook, card)))
  }
}
