# Forty Omelets by Noon

This is a puzzle game that runs in a web page. A tour bus is pulling up at a diner with two pans, one
whisk and a narrow aisle. You give three literal-minded cooks a list of cards each, which they follow
over and over. Then you see whether they feed all forty passengers, or stand forever waiting for each
other's pans.

There are seven days, and each has its own kitchen and three stars. One star is for feeding the bus
by noon, one is for doing it quickly, and one is for doing it with few cards. The browser remembers
your routines and stars, and you can share routines by a link.

## Start it

The page is made of HTML and SVG, and is written in Stet. You need `stet`, and Node 22.15 or later.
Run this from the project's top, and open <http://127.0.0.1:8080>.

    stet run --watch

## Win your first day

The game opens on Monday, with routines that the manager wrote.

1. Press **Open the diner** to watch them, or **Skip to the end** (⏭) if you're in a hurry. The cooks
   stop at 22.2 minutes, with 6 omelets.
2. Read the card that appears. It says, "A circle! Dot waits for Mei's whisk. Mei waits for Dot's
   iron pan." The timeline under the picture shows how that came about, and you can drag along the
   strip below it to move the clock.
3. In Mei's routine, drag **Fetch iron** below **Wash whisk**. Now she gives up the whisk before she
   waits for the pan.
4. Skip to the end again. The card says "Everybody ate!" and "40 of 40 omelets · 111.2 minutes · 27
   cards".

That earns your first star. The other two goals say "31.2 minutes over" and "18 cards too many", so
there's more to mend. Click a cook and then a card to add it, and drag cards into order or to another
cook. The **How to play** button explains each card and lists the keys.

## What is proved, and what is only tested

The simulation's main rules are proved. They hold at every tick, for any routines and any kitchen
where omelets set before they burn. Working out a service skips no tick, always ends and never
panics. The main rules of stars, bests and editing are proved too.

The proofs stop at the rules. Handing them the right day, routines, score and saved bests is only
tested. So is all that the page says and draws from their answers, which isn't proved free of panics
either. The same goes for each day's kitchen, saving, links, playback and Undo.

The tests compare the simulation tick by tick with a plain one that follows each egg, on whole
mornings and on generated routines and kitchens. Page tests read back the figures, lists, timeline,
circles and endings, and where each utensil and egg is drawn. They play Undo and Redo against a plain
list of versions, through changes of day, links, reloads and other tabs' saves. Nothing checks
colors, or most of the cards' own pictures.

## The rules

Each subject gives the rules that are proved, and then those that are only tested.

### Cooks and cards

This is proved:

- A cook who isn't waiting or at home takes their cards in order from the first. They walk a step a
  tick, and work for just the card's time, once any omelet that they've come to serve has set.

These are only tested:

- A tick is six seconds. Within one, Dot, Gus and Mei act in turn, so the last eggs in the jug go to
  the senior cook.
- Each card has the time, place and utensil that the game gives for it.
- A cook who can't do a card shrugs and goes on. Nobody waits for eggs, so every wait is for
  something that other cooks hold.

### Utensils and the aisle

These are proved:

- A utensil has one holder at most, who keeps it from Fetch until Wash. Nobody else can use it. Wash
  pan gives up the pan in hand, or the iron one of two.
- A free utensil goes to the cook who has waited longest, even if its last holder wants it straight
  back. A tie goes to the senior cook, who is Dot, then Gus, then Mei. The aisle is shared in the
  same way, so two cooks are never in it.
- A cook waits just when others hold what their next move needs, and keeps their place in line until
  they get it. One who asks for the iron or the copper pan by name waits even if the other is free.
- Fetch any pan puts a cook in both pans' lines, and they leave both on getting either. It never
  gives a cook a second pan, so one who already holds a pan takes nothing and doesn't wait.
- The iron pan is handed out first. Whoever is first in line gets it, even if they'd have taken the
  copper one and that leaves another cook waiting for iron beside it.

### Circles

These are proved:

- A circle is the smallest group of cooks who wait only on each other. A cook who waits on it from
  outside isn't named, though they're stuck too.
- A cook who waits for any pan is waiting on both holders, and so is in no circle while either is
  still at work.
- A circle is always found, and is never a false alarm. Each of its waits is real, with the right
  holders. Nobody in it ever gets out, and it never changes.

This is only tested:

- The page names a circle as soon as it closes, and service goes on around it until one of the
  endings comes. If the third cook finishes alone, that's a win, and the card still names the circle.

### Eggs

These are proved:

- Every egg is unused, in progress, served or spoiled. The four counts add up to the eggs that the
  day began with, and none is negative. No egg goes back to the fridge, or comes back from being
  served or spoiled.
- An omelet is two eggs, which are served just when Serve turns out one that was ready.
- Where cooks have their own eggs, none passes between them, and each cook's four counts add up to
  their carton. Only their own work changes their hands, carton, bowl, jug and omelets served, and
  nobody else holds the pan while their omelet cooks.

These are only tested:

- Fetch eggs, Crack, Whisk, Cook and Wash move and spoil eggs as How to play says.
- On weekdays the eggs, the bowl and the jug are shared. On Saturday and Sunday each cook has their
  own carton, bowl and jug, and shrugs if their own is empty. The pans, whisk and aisle are shared on
  every day.

### The stove

Cook leaves the pan on the stove and Serve comes back for it, which is what lets eggs go unattended.

These are proved:

- The stove heats after the cooks have acted, so an omelet cooks from the tick in which it's poured,
  wherever the cooks are. It burns just when its time comes, and until then only its cook can take it
  off the stove.
- While anyone is hungry, a cook who has an omelet ready turns one out at Serve.
- A cook with two omelets ready serves the one that will burn first, or on a tie the iron pan's. So
  no omelet burns while its cook serves another that had time to spare.

This is only tested:

- Cook prefers a clean pan, and Serve sees to a good omelet, even a runny one, before it scrapes out
  a ruined one. A cook with nothing to choose between their two pans reaches for the iron one.

### Going home

These are proved:

- Nobody goes home while the fridge has eggs for them. They look in and go on, which isn't a shrug.
  Where cooks have their own eggs, only their own carton matters.
- Once there are none, Go home always lets a cook leave if they hold no pan or whisk. One who does
  shrugs, goes on with their cards, and leaves at the first Go home after they've washed up. A cook
  without the card never leaves.
- A cook who has gone home never moves, waits or is handed anything again in that service. They hold
  nothing, so nobody waits on them.
- When somebody has gone home, and everyone else has too or has no cards, service ends at once. That
  is the ending even on the stroke of noon.

These are only tested:

- Go home is done at the fridge, and takes anyone six seconds. Eggs in the cook's hands, bowl or jug
  stay in progress.
- A cook who has gone home leaves the picture, and the timeline gives the minute. They take no bow
  after a win, and no card of theirs is marked as current. A cook with no cards stays in the picture,
  even when everyone has gone home.
- If a cook has shrugged at Go home and is still at work when service ends, the card's last sentence
  says so, at any ending.

### The end of service

These are proved:

- The ending is true, and comes as soon as it's true. The bus is fed with exactly forty omelets, the
  eggs are gone only when everyone's are served or spoiled, and noon comes only at noon.
- A standstill is called once every cook still at work has waited two minutes. It would last for
  ever, and has a circle in it if anyone has cards.
- The score is the omelets and the time at the end, and all the routines' cards, wherever their cooks
  are by then.
- A cook who is said to have shrugged at every card of a kind did shrug at one with the excuse that's
  given. They never worked at one or watched an omelet on one, even if service ended before it was
  done. If there's such a card, one is found.

These are only tested:

- The card that's blamed is the first such card, with its first excuse.
- The ending's card shows which of the three goals that service met, and how far it was from the
  others. After a loss it says how far over each limit the service went, or else that the goal only
  counts once the bus is fed.
- The card hides no cook, which is measured for eleven endings at nine widths. After a win, the cooks
  look pleased.

### The timeline and the figures

These are proved:

- At each tick the timeline's figures match what each cook was doing, who held each thing, and
  whether an omelet was runny, ready or ruined. A cook is recorded as waiting or at home just when
  they are.
- Each total in the table of waits is the sum of the waits that it's given.

These are only tested:

- The table is given all the waits so far, and each bar ends where it should. A wait for any pan is
  one bar and one row for as long as the same cooks hold the same pans, and a new one when either
  changes hands.
- However wide the lanes are, they show all that's been played of the time in view. The view is
  thirteen minutes at most, so in very wide lanes the bars grow. A tick is drawn once it's over.
- The table of each cook's eggs is only shown at the weekend.
- On a phone the counts of eggs, bowls and jugs move to a strip just under the picture, and are as
  tall as the small print. A Saturday, the dialogs and the notice for a link that wouldn't copy all
  fit 320 pixels.

### Stars and bests

These are proved:

- A win counts, and a loss changes nothing. Each best was really scored, and no new score takes a
  star away.
- A service meets a goal just if it would earn that star by itself, and a miss is by just the amount
  that's given. So one that doesn't feed the bus meets no goal, however short it was or few its
  cards.
- Each day keeps the routines that earned its best minutes, and those that earned its fewest cards.
  They fed the whole bus on that day, with just that figure.
- A best's routines are replaced just when a win beats the best, or equals it and is better than they
  are on the other figure. If none are kept, as in a game from an earlier version, equaling it is
  enough.

These are only tested:

- Every star can be earned.
- Routines that are written down as letters, for a best, a save or a link, read back the same.
- The button beside a best brings its routines back, which is an edit like any other.

### Editing and Undo

These are proved:

- A routine never has more than sixteen cards. If it has room, a new card goes at its end, and a
  moved card goes where it's put.
- A move loses no card, and removing one takes no other with it.

These are only tested:

- A routine has room for all sixteen.
- Any edit turns the clock back to the start. Clear and Restore don't ask first.
- Each day has its own Undo and Redo in each tab. They outlast a change of day, a reload and a link,
  and never reach into another day.
- Undo only brings back routines that this tab had for that day. That includes those that a link
  replaced, even if another day was on the screen.

### Saving and other tabs

These are only tested:

- Tabs share the routines, and no edit or Undo saves over ones that you haven't seen. If a tab has
  slept through a change to the ones that it shows, its next edit isn't made. It shows the newer
  routines, and says why.
- If that tab plays its old routines to the end instead, the service counts, and the newer routines
  then appear in place of the card. A win is judged against what's saved, even in a tab that missed
  another's save.
- A day's Undo and Redo are forgotten once another tab has changed that day's routines. But a tab
  that sleeps while another changes them, and changes them back, keeps its Undo.
- If the browser won't save, the page says so, and Undo still outlasts a change of day.

## Limits

- Undo reaches back through a day's last thousand edits. It may be forgotten when the tab is closed,
  or at a reload if the browser won't save. A tab that's duplicated starts with a copy of the first
  one's Undo.
- A day's saved routines that can't be read give way to the manager's without a word, and the next
  edit saves over them.
- At 320 pixels with a 24-pixel font, the page scrolls sideways.
- Stet's pages are experimental, and this one has only been tried in Chromium.

## Working on the code

    stet test           # runs the tests, some of which need Chromium
    stet test --scripts # also runs the scripts in test/, which need Python too
    stet prove          # proves the claims
    stet release        # writes the site to site/dist

| In site/src | What it has |
|-|-|
| rules/ | The simulation and its claims are here, with no vars or views. Begin at `Kitchen.advance` in kitchen.stet, which is one tick, and whose laws are in laws.stet. model.tests has the plain simulation. It and days.tests have spoilers. |
| game, playback | These hold the day, its routines and the clock. |
| progress, edits | These save the game and its Undo, and keep up with other tabs. |
| scene/ | The drawings are here. |
| app.stet and the rest | These are the views, each with its own styles, and their words, links and keys. |
| helpers.tests, steps.tests | The page's tests share these. The other tests are named for their subjects. |

The scripts in test/ check what a page test can't set up, which is the browser's font and a clipboard
that refuses.

The page uses Stet's look, sortable, data_table, undo, icons, dialog, toasts, tabs, menus, tooltips
and shortcuts. It leaves out zoomable, since the timeline has to follow the clock along one axis and
keep its labels readable. It also leaves out panes, since the page scrolls as a whole and becomes one
column on a phone.
