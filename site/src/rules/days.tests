import ./best { Best, improved, stars }
import ./circle
import ./crew { Thing }
import ./plans { plan_of }
import ./service { Service, run }

// These are spoilers: a quick plan and a short one for each day.
table answers(day: Day) -> (Str, Str) {
  :monday    => ("eewkkbW-iosI-cosC", "ek-cosC-wbW")
  :tuesday   => ("iosI-cosC-eewkkbW", "iosI-cosC-ewkbW")
  :wednesday => ("eioksI-cosC-ewkbW", "ek-cosC-wibosIW")
  :thursday  => ("ecoksC-iosI-ewkbW", "ek-iosI-wcbosCW")
  :friday    => ("ewkbW-cosC-ewkbW", "-ewkbW-cosC")
  :saturday  => ("eewkkbWposPposP-eewkkbWposPposP-eewkkbWposPposP", "epoksPwbW-epoksPwbW-epoksPwbW")
  :sunday    => ("eecwkkbosCWiosI-eecwkkbosCWiosI-eecwkkbosCWiosI", "ecwokbsCW-ecwokbsCW-ecwokbsCW")
}

fn after_playing(best: Best?, day: Day, code: Str) -> Best? {
  plan = plan_of(code)
  improved(best, plan, run(day.setup(), plan).score)
}

test "every star of every day can be earned" {
  for day in Day.all {
    (quick, short) = answers(day)
    expect stars(day, after_playing(after_playing(none, day, quick), day, short)) == 3
  }
}

fn managers_service(day: Day) -> Service { run(day.setup(), day.managers_plan()) }

fn things_in_circle(day: Day) -> List<Thing> {
  shift = managers_service(day)
  circle.find(shift.last_kitchen().custody).flat_map(holdup => holdup.holdings().map(it => it.0))
}

test "each of the manager's plans goes wrong in its own way" {
  for day in Day.all { expect managers_service(day).ending != :fed }
  expect things_in_circle(:monday) == [Thing.whisk, Thing.iron]
  expect things_in_circle(:tuesday) == [Thing.whisk, Thing.iron, Thing.copper]
  expect things_in_circle(:wednesday).has(:aisle)
  expect things_in_circle(:thursday).is_empty()
  expect things_in_circle(:friday) == [Thing.copper, Thing.iron]
  expect things_in_circle(:saturday) == [Thing.iron, Thing.copper, Thing.whisk, Thing.whisk]
  expect things_in_circle(:sunday) == [Thing.aisle, Thing.whisk]
}

// Friday's story gives these away.
expect Day.friday.setup().eggs == :shared(80) and Day.friday.setup().bowl_size == 2

// So does Sunday's.
expect Day.sunday.setup().eggs == :apiece(28) and Day.sunday.setup().hook == 4
