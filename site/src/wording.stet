// Puts times and events into words.
import ./rules/setup { Setup, ticks_per_minute }

// The time of day at a tick, such as "10:45".
pub fn clock_time(setup: Setup, tick: Int) -> Text {
  minute = 12 * 60 - setup.minutes_to_noon + tick / ticks_per_minute
  "{minute / 60}:{(minute % 60).zero_pad(2)}"
}

pub fn minutes(ticks: Int) -> Text { (F64(ticks) / F64(ticks_per_minute)).to_fixed(1) }

expect clock_time(Setup { minutes_to_noon: 140 }, 259) == "10:05"
expect clock_time(Setup { minutes_to_noon: 66 }, 660) == "12:00"
expect minutes(676) == "67.6"
