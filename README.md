# Forty Omelets by Noon

A tour bus is pulling up at a diner with two pans, one whisk and a narrow aisle. Give three
literal-minded cooks their routines, and see whether they feed all forty passengers or stand forever
waiting for each other's pans.

It's a web page of HTML and SVG, written in Stet. Stet's pages are experimental, and this one has
only been tried in Chromium.

    stet run --watch    # serves it on port 8080, and needs Node 22.15 or later
    stet test           # runs the tests, some of which need Chromium
    stet test --scripts # also runs the scripts in test/, which need Python too
    stet prove          # proves the claims
    stet release        # writes the site to site/dist

## How to play

1. Press **Open the diner**, and watch the manager's routines go wrong.
2. Read the timeline to see who waited for what. Drag along the strip under it to move the clock.
3. Mend the routines. Click a cook and then a card to add it, and drag cards into order or to
   another cook.

There are seven days, each with its own kitchen and three stars: one for feeding the bus by noon, one
for doing it quickly, and one for doing it with few cards. The browser remembers your routines and
stars, and routines can be shared by a link. **How to play** explains each card and lists the keys.

On Saturday and Sunday each cook has their own carton, bowl and jug, and shrugs if their own is
empty. No egg passes between cooks, and each cook's eggs always add up to their carton. The pans,
whisk and aisle are shared as ever, and the eggs are gone only when everyone's are.

**Fetch any pan** puts a cook in both pans' lines, and they leave both on getting either. A free pan
goes to whoever has waited longest for it, by either card, and the iron one is handed out first. A
cook who already holds a pan takes nothing and doesn't wait. **Wash pan** washes the pan in hand, or
the iron one of two.

**Go home** is done at the fridge, and takes anyone six seconds. While the fridge has eggs for that
cook, they look in and go on, which isn't a shrug. Once it has none, they go home. They leave the
picture, and never move, wait or are handed anything again in that service. At the weekend only
their own carton matters. Eggs in their hands, bowl or jug stay in progress, and their cards all
count in the score. When somebody has gone home, and everyone else has too or has no cards, service
ends at once. Routines without the card play just as they did before there was one.

Nobody goes home with a pan or the whisk. They shrug, go on with their cards, and leave at the first
Go home after they've washed up. If a cook has shrugged at it and is still at work when service
ends, the card's last sentence says so, at any ending.

A circle is the smallest group of cooks who wait only on each other. One who waits for any pan is
waiting on both holders, and so is in no circle while either is still at work.

A cook with two omelets ready serves the one with less time left before it burns, or on a tie the
iron pan's.

Each day keeps the routines that earned its best minutes, and those that earned its fewest cards. A
win that beats a best replaces that best's routines. One that only equals it replaces them if it's
better than they are on the other figure, or if none are kept, as in a game from an earlier version.
A win is judged against what's saved, even in a tab that missed another's save. The button beside a
best brings its routines back, which is an edit like any other.

Each day has its own **Undo** and **Redo** in each tab, for its last thousand edits. They outlast a
change of day, a reload and a link, and never reach into another day. They're forgotten once another
tab has changed that day's routines, and may be when the tab is closed. Undo only brings back
routines that this tab had for that day, and never saves over ones that you haven't seen.

The card at the end of service hides no cook. It shows which of the three goals that service met,
and how far it was from the others. After a win, the cooks look pleased.

## The rules that it keeps

Service runs in ticks of six seconds. These rules are proved at every tick, for any routines and any
kitchen where omelets set before they burn. Working out a service skips no tick, always ends and
never panics.

- **A utensil has one holder at most,** who keeps it until they've washed it. Nobody else can use
  it. Wash pan gives up the pan in hand, or the iron one of two.
- **A free utensil goes to the cook who has waited longest,** even if its last holder wants it
  straight back. A tie goes to Dot, and then Gus. A wait for any pan counts for both pans, and the
  iron one is handed out first. The aisle is shared in the same way, so two cooks are never in it.
- **A cook waits just when others hold what their next move needs,** and keeps their place in line
  until they get it.
- **Fetch any pan never gives a cook a second pan,** and one who holds a pan doesn't wait for it.
- **Every egg is unused, in progress, served or spoiled.** The four counts add up to the eggs that
  the day began with, and none is negative. No egg goes back to the fridge, or comes back from being
  served or spoiled. Two are served just when Serve turns out an omelet that was ready. What the
  other cards do to the eggs is only tested.
- **Where cooks have their own eggs, none passes between them.** Each cook's four counts add up to
  their carton. Only their own work changes their hands, carton, bowl, jug and omelets served, and
  nobody else holds the pan while their omelet cooks.
- **A circle of waiting is always found, and is never a false alarm.** It's the smallest group of
  cooks who wait only on each other, and each of its waits is real, with the right holders. Nobody
  in it ever gets out, and it never changes.
- **Eggs keep cooking.** An omelet cooks from the tick in which it's poured, wherever the cooks are.
  It burns just when its time comes, and until then only its cook can take it off the stove. While
  anyone is hungry, a cook who has an omelet ready turns one out at Serve.
- **A cook with two omelets ready serves the one that will burn first,** or on a tie the iron pan's.
  So no omelet burns while its cook serves another that had time to spare.
- **Nobody goes home while the fridge has eggs for them,** and looking in then is no shrug. Where
  cooks have their own eggs, only their own carton matters. Once there are none, Go home always lets
  them leave if they hold nothing. A cook without the card never leaves. That routines without it
  play just as they used to is only tested.
- **A cook who has gone home never moves, waits or is handed anything again.** They hold nothing, so
  nobody waits on them.
- **Cooks follow their routines.** One who isn't waiting or at home takes their cards in order from
  the first, walks a step a tick, and works for just the card's time, once any omelet that they've
  come to serve has set. When they shrug at a card other than Go home is only tested.
- **The ending is true, and comes as soon as it's true.** The bus is fed with exactly forty omelets,
  the eggs are gone only when all are served or spoiled, and noon comes only at noon. Everyone has
  gone home when somebody has, and the rest have too or have no cards. A standstill is called once
  every cook still at work has waited two minutes. It would last for ever, and has a circle in it if
  anyone has cards. The score is the omelets and time at the end, and all the routines' cards.
- **The timeline's figures are real.** At each tick they match what each cook was doing, who held
  each thing, and whether an omelet was runny, ready or ruined. A cook is recorded as waiting or at
  home just when they are. Each total in the table of waits is the sum of the waits that it's given.
  Gathering those waits, where one bar ends and the next begins, and the minute that's given for
  going home are only tested.
- **A cook who is said to have shrugged at every card of a kind** did shrug at one with the excuse
  that's given, and never worked at one or watched an omelet on one, even if service ended before it
  was done. If there's such a card, one is found. That it's the first, with its first excuse, is
  only tested, and so is finding who couldn't go home.

These are proved of stars, bests and the editor:

- **A win counts, and a loss changes nothing.** Each best was really scored, and no new score takes
  a star away. A service meets a goal just if it would earn that star by itself, and a miss is by
  just the amount that's given.
- **The routines kept with a best fed the whole bus on that day, with just that figure.** They're
  replaced just when a win beats the best, or equals it and is better on the other figure. Writing
  those routines down as letters, and reading them back, are only tested.
- **A routine never has more than sixteen cards.** If it has room, a new card goes at its end, and a
  moved card goes where it's put. That it has room for all sixteen is only tested. A move loses no
  card, and removing one takes no other with it.

The proofs stop at the rules. Handing them the right day, routines, score and saved bests is only
tested, and so is all that the page says and draws from their answers, which isn't proved free of
panics either. So are each day's kitchen, including which days give cooks their own eggs, and each
card's time, place and utensil. The same goes for saving, links, playback, Undo, the rest of the
editor, and that every star can be earned.

The tests compare the simulation tick by tick with a plain one that follows each egg, on whole
mornings and on generated routines and kitchens. Page tests read back the figures, lists, timeline,
circles and endings, and where each utensil and egg is drawn. They measure that the ending's card
hides no cook, for eleven endings at nine widths, that a phone's counts are as tall as its small
print, and that a Saturday and the dialogs fit 320 pixels. They play Undo and Redo against a plain
list of versions, through changes of day, links, reloads and other tabs' saves. The scripts in test/
measure the notice for a link that wouldn't copy, and look for gaps in the timeline's lanes, at
several widths and fonts. Nothing checks colors, or most of the cards' own pictures.

## What was decided where the brief is silent

- There's a sixth kind of card, **Serve**. Cook leaves the pan on the stove and Serve comes back for
  it, which is what lets eggs go unattended.
- The pans are named, iron and copper, and a cook who asks for one by name waits for it even if the
  other is free. A utensil is a cook's from Fetch until Wash.
- Of two cooks who have waited equally long, the senior goes first: Dot, then Gus, then Mei.
- On weekdays the bowl and the jug are shared. Nobody waits for eggs: a cook who can't do a card
  shrugs and goes on, so every wait is for something that other cooks hold.
- Cook prefers a clean pan, and Serve sees to a good omelet, even a runny one, before it scrapes out
  a ruined one. A cook with nothing to choose between their two pans reaches for the iron one.
- Within a tick Dot, Gus and Mei act in turn, so the last eggs in the jug go to the senior cook.
  Then the stove heats, so an omelet's time counts from the start of its pour.
- A tick is six seconds, an omelet is two eggs, and a routine has at most sixteen cards.
- A cook who waits on a circle from outside it is stuck too, but isn't named.
- Whoever is first in line gets the iron pan, even if they'd have taken the copper one and that
  leaves another cook waiting for iron beside it.
- A wait for any pan is one bar and one row of the table for as long as the same cooks hold the same
  pans, and a new one when either changes hands.
- On a phone the counts of eggs, bowls and jugs move to a strip just under the picture. The table of
  each cook's eggs is only shown at the weekend.
- However wide the timeline's lanes are, they show all that's been played of the time in view. The
  view is thirteen minutes at most, so in very wide lanes the bars grow. A tick is drawn once it's
  over.
- A circle is named as soon as it closes. Service goes on around it until every cook who has cards
  has waited for two minutes or gone home, the eggs are gone, or it's noon.
- If the last cook goes home on the stroke of noon, the ending is that everyone has gone home.
- A cook who has gone home takes no bow after a win, and no card of theirs is marked as current.
  A cook with no cards stays in the picture, even when everyone has gone home.
- Any edit to a routine turns the clock back to the start. Clear and Restore don't ask first.
- If the browser won't save, the page says so, and Undo outlasts a change of day but may not outlast
  a reload. A tab that's duplicated starts with a copy of the first one's Undo. A tab that sleeps
  while another changes its routines, and changes them back, keeps its Undo.
- Routines that a link replaces can be brought back by Undo, even if another day was on the screen.
- A service that doesn't feed the bus meets no goal, however short it was or few its cards. Its card
  says how far over each limit it went, or else that the goal only counts once the bus is fed.
- A win can have a circle in it, if the third cook finishes alone. The card still names it.
- Tabs share the routines. If a tab has slept through a change to the ones that it shows, its next
  edit isn't made. It shows the newer routines, and says why. If it plays its old ones to the end
  instead, that service counts, and the newer routines then appear in place of the card.
- A day's saved routines that can't be read give way to the manager's without a word, and the next
  edit saves over them.
- At 320 pixels with a 24-pixel font, the page scrolls sideways.

## Where things are

| In site/src | |
|-|-|
| rules/ | The simulation and its claims, with no vars or views. Begin at kitchen.stet, whose claims use the terms in laws.stet. model.tests has the plain simulation. It and days.tests have spoilers |
| game, playback, progress, edits | The state: the routines, the clock, and what's saved |
| scene/ | The drawings |
| app.stet and the rest | The views, each with its own styles, and the links and keys |

The page uses Stet's look, sortable, data_table, undo, icons, dialog, toasts, tabs, menus, tooltips
and shortcuts. It leaves out zoomable, since the timeline has to follow the clock along one axis and
keep its labels readable, and panes, since the page scrolls as a whole and becomes one column on a
phone.
