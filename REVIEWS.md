# Reviews

## 2027-01-08, of ca9ae67 (Go home)

**No bug was found.**

### What was tried

All of it was on the released page, in Chromium.

- 500 sets of routines over all seven days, most with Go home, against a separate simulation written
  for this review. They agreed on the ending, the minutes, the four egg counts, who went home and
  when, the number of cooks in the picture, and each cook's total wait. All five endings came up.
- The endings and times in the ticket's cases, turning the clock back past a cook's leaving, no cards
  at all, and 48 Go home cards.
- Dragging within and between routines, into a full one, during service and across an Undo. The keys,
  with the focus on each kind of control. The slider, on short and long services.
- Links that were damaged, too long, declined, or accepted and then undone. Two tabs, a frozen tab,
  leaving and coming back, bringing back a best, and damaged saves.
- Screenshots at 320, 390 and 1400 pixels. Touch and other browsers weren't tried.

### For the owner to decide

1. **A cook who holds a pan or the whisk doesn't go home, and the ending doesn't say why.** The
   ticket says that the card lets them go once the fridge has none for them. README.md asks you about
   this exception. On Sunday, `eechwkkbosCWiosI-ecwkbosCW-eechwkkbosCWiosI` is case 1 with Go home
   three places later. Nobody ever leaves, and it takes 127.6 minutes and not 99.7. On Monday, `ihe--`
   runs until noon, and its card only mentions dropped eggs. The shrugs are on the timeline, and How
   to play gives the rule.
2. **Routines that aren't kept with a best are easily lost.** Restore and Clear don't ask, and Undo
   is forgotten at a reload or a change of day, as README.md says. On Monday, write `ek-cosC-wb`,
   press Restore and reload, and it's gone. Routines that a link has replaced go the same way, after
   one look at another day.
3. **Saved routines that can't be read give way to the manager's without a word,** and the next edit
   saves over them. This was seen by putting an unknown letter in Monday's save. A player could only
   meet it through a damaged save, or in a tab left open from before a new card was added.
