# Forty Omelets by Noon

A tour bus is pulling up at a diner with two pans, one whisk and a narrow aisle. Give three
literal-minded cooks their routines, and see whether they feed all forty passengers or stand forever
waiting for each other's pans.

It's a web page of HTML and SVG, written in Stet. Stet's pages are experimental, and this one has
only been tried in Chromium.

    stet run --watch    # serves it on port 8080, and needs Node 22.15 or later
    stet test           # runs the tests, some of which need Chromium
    stet prove          # proves the claims
    stet release        # writes the site to site/dist

## How to play

1. Press **Open the diner**, and watch the manager's routines go wrong.
2. Read the timeline to see who waited for what. Drag along the strip under it to move the clock.
3. Mend the routines. Click a cook and then a card to add it, and drag cards into order or to
   another cook.

There are five days, each with its own kitchen and three stars: one for feeding the bus by noon, one
for doing it quickly, and one for doing it with few cards. The browser remembers your routines and
stars, and routines can be shared by a link. **How to play** explains each card and lists the keys.

## The rules that it keeps

These are proved of the simulation, for any routines and any arrangement of the kitchen. The proofs
don't show that it never panics.

- **A utensil has one holder at most.** Its type has room for only one. Only the holder can put it
  back, and a Whisk, Cook, Serve or Wash card is only accepted from the holder of its utensil.
- **A free utensil goes to the cook who has waited longest.** A wait is timed from its start, nobody
  loses their place in line, and nobody is left waiting for something that's free. The aisle is
  shared in the same way. That cooks ask for the right things at the right time is only tested.
- **Every egg is unused, in progress, served or spoiled.** At every tick the four counts add up to
  the eggs that the day began with, and none is negative. Which count an egg belongs in is only
  tested.
- **A circle of waiting is always found, and is never a false alarm.** If some cooks are all waiting
  on each other, a circle is found among them. Each of its links is a real wait, and they never get
  out of it. Putting it into words on the page is only tested.
- **Eggs keep cooking.** An omelet that stays on the stove gains one tick for each that passes,
  wherever the cooks are, and is never still good after its time to burn. A Serve card is never
  accepted for one that's runny.
- A service never runs past noon, and is won just when forty omelets have been served. One that
  falls short changes no best score, and a new score never makes a best one worse.

That a cook holds the aisle before stepping into it is checked on every step, and it's proved from
that check that two cooks are never in it at once.

Everything else is only tested: how long walks and cards take, that every star can be earned, the
timeline and its totals, the editor, saving, links, and all that the page draws. Page tests read back
its figures, lists and main drawings.

## What was decided where the brief is silent

- There's a sixth kind of card, **Serve**. Cook leaves the pan on the stove and Serve comes back for
  it, which is what lets eggs go unattended.
- The pans are named, iron and copper, and a cook waits for the one on their card even if the other
  is free. A utensil is a cook's from Fetch until Wash.
- Of two cooks who have waited equally long, the senior goes first: Dot, then Gus, then Mei.
- The bowl and the jug are shared, and nobody waits for eggs. A cook who can't do a card shrugs and
  goes on, so every wait is for one thing that one cook holds.
- A tick is six seconds, an omelet is two eggs, and a routine has at most sixteen cards.
- A circle is named as soon as it closes. Service goes on around it until nobody has moved for two
  minutes, the eggs are gone, or it's noon.
- Any edit to a routine turns the clock back to the start.

## Where things are

| In site/src | |
|-|-|
| rules/ | The simulation and its claims, with no vars or views. Begin at kitchen.stet. days.tests has spoilers |
| game, playback, progress | The state: the routines, the clock, and what's saved |
| scene/ | The drawings |
| app.stet and the rest | The views, each with its own styles, and the links and keys |

The page uses Stet's look, sortable, data_table, undo, icons, dialog, toasts, tabs, menus, tooltips
and shortcuts. It leaves out zoomable, since the timeline has to follow the clock along one axis and
keep its labels readable, and panes, since the page scrolls as a whole and becomes one column on a
phone.
