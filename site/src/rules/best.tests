import ./cards { Card }
import ./plans { plan_of }

// The rule takes the score on trust, so here a plan is only a name for its service.
fn after(best: Best?, code: Str, ticks: Int, cards: Int, omelets: Int = 40) -> Best? {
  plan = plan_of(code)
  improved(best, plan, Score { omelets, ticks, cards })
}

// The codes of the quickest routines and the thriftiest.
fn kept(best: Best?) -> (Text, Text) {
  (best?.quickest?.code else "none", best?.thriftiest?.code else "none")
}

expect after(none, "e--", 100, 9, omelets: 39) is none

expect after(Best { ticks: 700, cards: 15 }, "e--", 990, 9)
  == Best { ticks: 700, cards: 9, thriftiest: Win { code: "e--", ticks: 990, cards: 9 } }

test "routines give way to a win that beats their best, or equals it and is better otherwise" {
  first = after(none, "e--", 700, 12)
  expect kept(first) == ("e--", "e--")
  expect kept(after(first, "w--", 699, 13)) == ("w--", "e--")
  expect kept(after(first, "w--", 701, 11)) == ("e--", "w--")
  expect kept(after(first, "w--", 700, 11)) == ("w--", "w--")
  expect kept(after(first, "w--", 699, 12)) == ("w--", "w--")
  expect after(first, "w--", each(700, 701), each(12, 13)) == first
  expect after(first, "w--", 100, 1, omelets: 39) == first
}

test "a tie is settled against the routines that are kept, and not against the other best" {
  both = after(after(none, "e--", 600, 15), "w--", 900, 9)
  expect kept(after(both, "k--", 600, 14)) == ("k--", "w--")
  expect kept(after(both, "k--", 899, 9)) == ("e--", "k--")
}

test "a best with no routines takes those of a win that equals it, and of no worse one" {
  bare = Best { ticks: 630, cards: 9 }
  expect after(bare, "e--", 631, 10) == bare
  expect kept(after(bare, "e--", 630, 48)) == ("e--", "none")
  expect kept(after(bare, "e--", 1400, 9)) == ("none", "e--")
}

// It's small, so that ties are common.
type Figure = Int where 1 <= it <= 3

test "after any services, each best has the earliest of the wins that sort first" (
  services: List<(Figure, Figure, Bool)>,
) {
  var best: Best? = none, wins = List<Win>()
  for at, (ticks, cards, is_won) in services {
    plan = Plan { routines: [List.filled(at, Card.serve), [], []] }
    best = improved(best, plan, Score { omelets: if is_won { 40 } else { 39 }, ticks, cards })
    if is_won { wins.push(Win { code: plan.code(), ticks, cards }) }
    expect best?.quickest == wins.sorted_by(win => (win.ticks, win.cards)).first()
    expect best?.thriftiest == wins.sorted_by(win => (win.cards, win.ticks)).first()
  }
}

expect stars(:monday, none) == 0
expect stars(:monday, Best { ticks: 801, cards: 10 }) == 1
expect stars(:monday, Best { ticks: 800, cards: 10 }) == 2
expect stars(:monday, Best { ticks: 800, cards: 9 }) == 3

fn mondays_standings(omelets: Int, ticks: Int, cards: Int) -> List<Standing> {
  Goal.all.map(goal => goal.standing(:monday, Score { omelets, ticks, cards }))
}

expect mondays_standings(40, 800, 9) == [Standing.met, :met, :met]
expect mondays_standings(40, 801, 10) == [Standing.met, :missed_by(1), :missed_by(1)]
expect mondays_standings(39, 800, 9) == [Standing.missed_by(1), :unfed, :unfed]
