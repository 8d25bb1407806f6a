import ./days { Day }
import ./plans { plan_of }
import ./service { run }
import ./setup { Setup }

const troubled = [
  "eioksI-icoossIC-ewkbWposP", "ewkbW-siosI-scosC", "ekbwW-iosI-coCs", "ewkbWsiosI-kbeo-Whs",
  "eewkkbW-soiosI-Icsos",
]

// This goes by the card that's on top of each cook's routine, whatever they're recorded as doing
// with it. Service is cut short at every tick, since it can end in the middle of anything.
test "wherever service stops, the card that's blamed is the first that only ever got shrugs" {
  set_time_limit(120s)
  plan = plan_of(troubled[each(0..troubled.size)])
  service = run(Setup { ..Day.all[each(0..Day.all.size)].setup(), minutes_to_noon: 15 }, plan)
  var shrugs = List<(Cook, Card, Excuse)>(), spent_time_on = Set<(Cook, Card)>()
  for tick, frame in service.frames[..service.score.ticks] {
    for cook in Cook.all {
      card = plan.routine(cook)[frame.kitchen.card_index(cook, plan) else continue]
      match frame.activity(cook) {
        :walk(_) | :wait(_) => {}
        :shrug(_, excuse) => shrugs.push((cook, card, excuse))
        else => spent_time_on.add((cook, card))
      }
    }

    expect first_futile_card(service.frames[..tick + 1])
      == shrugs.first_where(((cook, card, _)) => not spent_time_on.has((cook, card)))
  }
}
