expect improved(none, Score { omelets: 39, ticks: 100, cards: 9 }) is none

expect improved(Best { ticks: 700, cards: 15 }, Score { omelets: 40, ticks: 990, cards: 9 })
  == Best { ticks: 700, cards: 9 }

expect stars(:monday, none) == 0
expect stars(:monday, Best { ticks: 801, cards: 10 }) == 1
expect stars(:monday, Best { ticks: 800, cards: 10 }) == 2
expect stars(:monday, Best { ticks: 800, cards: 9 }) == 3
