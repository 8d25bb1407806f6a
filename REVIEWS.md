# Reviews

## 2027-01-08, of ca9ae67 (Go home)

**No bug was found.**

### What was tried

All of it was on the released page, in Chromium.

- 500 sets of routines over all seven days, most with Go home, against a separate simulation written
  for this review. They agreed on the ending, the minutes, the four egg counts, who went home and
  when, the number of cooks in the picture, and each cook's total wait. All five endings came up.
- The endings and times in the ticket's cases, turning the clock back past a cook's leaving, no cards
  at all, and 48 Go home cards.
- Dragging within and between routines, into a full one, during service and across an Undo. The keys,
  with the focus on each kind of control. The slider, on short and long services.
- Links that were damaged, too long, declined, or accepted and then undone. Two tabs, a frozen tab,
  leaving and coming back, bringing back a best, and damaged saves.
- Screenshots at 320, 390 and 1400 pixels. Touch and other browsers weren't tried.

### For the owner to decide

1. **A cook who holds a pan or the whisk doesn't go home, and the ending doesn't say why.** The
   ticket says that the card lets them go once the fridge has none for them. README.md asks you about
   this exception. On Sunday, `eechwkkbosCWiosI-ecwkbosCW-eechwkkbosCWiosI` is case 1 with Go home
   three places later. Nobody ever leaves, and it takes 127.6 minutes and not 99.7. On Monday, `ihe--`
   runs until noon, and its card only mentions dropped eggs. The shrugs are on the timeline, and How
   to play gives the rule.
2. **Routines that aren't kept with a best are easily lost.** Restore and Clear don't ask, and Undo
   is forgotten at a reload or a change of day, as README.md says. On Monday, write `ek-cosC-wb`,
   press Restore and reload, and it's gone. Routines that a link has replaced go the same way, after
   one look at another day.
3. **Saved routines that can't be read give way to the manager's without a word,** and the next edit
   saves over them. This was seen by putting an unknown letter in Monday's save. A player could only
   meet it through a damaged save, or in a tab left open from before a new card was added.

## 2027-01-08, of 3936f1d (a second look)

**No bug was found.** The three points above still stand.

### What was tried

All of it was on the released page, in Chromium, and it aimed at what the first review left out.

- What the page says in the middle of service, against a new simulation written for this review, at
  1,746 moments of 294 services. They agreed on the bars of all seven lanes, each row of the table of
  waits, each cook's current card, how eggs were spoiled, and the circle's words and first tick.
- 94 of those services were picked from 100,000 for being odd. They had 88 different circles, a win
  and a last egg on the stroke of noon, a win 0.1 minutes over the goal, and a forty-first omelet
  that was ready with the fortieth.
- Emulated touch: dragging, a cancelled drag, scrolling over cards, moving a card by two taps, and
  the slider. Editing by the keys alone, keys under a dialog, and 259 Undos and Redos in a row.
- Storage that's blocked, or full and then freed. A blocked clipboard, links with extra or escaped
  parts, a reload while a link's question is open, and sorting the table of waits.
- Dark mode, a phone on its side, and the browser's font at 24 pixels.
- Whole mornings of up to 48 cards at 20×, also on a processor slowed six times. They kept time, and
  ended just as skipping does. Memory stayed near 30 MB over 280 changes of day.

Other browsers and a real phone still haven't been tried.

### For the owner to decide

1. **"Shrugged at every Serve card" overlooks a Serve that noon cuts short.** On Friday,
   `eioksI-icoossIC-ewkbWposP` ends with that said of Gus. He did shrug at the forty that he finished,
   but the timeline shows him watching his omelet set for the last 1.4 minutes, on a Serve card.
2. **Two things don't fit 320 pixels.** If the browser won't copy a link, the notice that gives it
   stays until it's closed, and with the ticket's case 1 its × is off the screen. It fits at 360. In
   How to play, the cards' text loses its last 3 pixels until it's scrolled sideways.
3. **With a very large font, the timeline's left edge has gaps.** At 2560 pixels with the browser's
   font at 24, skip to the end of Monday's `eewkkbW-iosI-cosC`. Dot's lane is blank for its first
   minute, though she was at work.
