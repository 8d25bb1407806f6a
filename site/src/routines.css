.ticket {
  display: flex;
  flex: 1;
  align-items: center;
  justify-content: start;
  gap: .2rem;
  min-width: 0;
  padding: .15rem .25rem;
  font-size: .8rem;
  font-weight: 600;
  line-height: 1.1;
  color: var(--ink);
  background: var(--stock);
  border: 1px solid #3a2a2640;
  border-radius: 7px;
  box-shadow: 0 1px 0 #3a2a2640;
}

.at-fridge, .at-rack, .at-hook { --stock: #f4ead8 }
.at-counter { --stock: #ffeea8 }
.at-stove { --stock: #ffd5ba }
.at-sink { --stock: #d3ebfb }

.tray { display: grid; grid-template-columns: 1fr 1fr 1fr 1.1fr; gap: .3rem; padding: 0 .75rem }

/* The words share a row with the first card, so that each Wash card is under its Fetch card. */
.tray p { grid-area: 1 / 2 / 2 / -1; align-self: center; margin: 0 0 0 .25rem; font-size: .85rem; color: var(--muted-foreground) }
.tray b { padding: .05rem .4rem; color: white; background: var(--apron); border-radius: 1rem }
.tray .ticket { cursor: pointer }
.tray .ticket:hover { border-color: var(--apron); box-shadow: 0 0 0 1px var(--apron) }

.lists { display: grid; grid-template-columns: repeat(3, minmax(0, 1fr)); gap: .35rem; padding: .75rem .5rem .5rem }

.routine {
  display: flex;
  flex-direction: column;
  background: color-mix(in srgb, var(--apron) 9%, var(--card));
  border: 2px solid transparent;
  border-radius: 11px;
  outline: none;
}

.routine.chosen { border-color: var(--apron) }

.chooser {
  display: flex;
  align-items: center;
  gap: .3rem;
  padding: .25rem;
  line-height: 1.15;
  background: color-mix(in srgb, var(--apron) 22%, var(--card));
  border-radius: 8px 8px 0 0;
  cursor: pointer;
}

.chosen .chooser { color: white; background: var(--apron) }
.chooser b { font-family: var(--font-heading) }
.chooser small { display: block; font-size: .75rem; color: inherit }

/* The height is fixed, so that the cards don't jump about as the words change. */
.doing {
  contain: strict;
  display: grid;
  align-items: center;
  height: 2.4rem;
  margin: 0;
  padding: 0 .4rem;
  font-size: .75rem;
  font-style: italic;
  line-height: 1.15;
}

.waiting .doing { color: var(--primary-text) }
.current { box-shadow: 0 0 0 2.5px var(--apron) }
.waiting .current { box-shadow: 0 0 0 2.5px var(--ketchup) }

.words { flex: 1 }
.remove { display: grid; flex: none; place-items: center; width: 1.1rem; height: 1.5rem; opacity: .55; cursor: pointer }
.remove:hover, .remove:focus-visible { color: var(--ketchup); opacity: 1 }

footer {
  display: flex;
  flex-wrap: wrap;
  justify-content: space-between;
  padding: .4rem .5rem;
  font-size: .75rem;
  color: var(--muted-foreground);
}

footer button { font-size: inherit }

/* These restyle extra/sortable, whose rows would otherwise be boxes around the tickets. */
.routine :global(ul) { flex: 1; align-content: start; gap: .25rem; min-height: 5rem; margin: 0; padding: 0 .25rem 0 0 }
.routine :global(li) { gap: 0; margin: 0; padding: 0; background: none; border: 0; box-shadow: none }
.routine :global(li > button) { width: 14px; min-width: 0; height: 30px; min-height: 0; margin: 0; padding: 6px 1px }

@media (max-width: 34rem) {
  .ticket { min-height: 2.25rem; font-size: .75rem; text-align: start; white-space: normal }
  .lists { gap: .15rem; padding-inline: .25rem }
  .routine .ticket :global(.doodle) { display: none }
  .tray { grid-template-columns: repeat(4, 1fr) }
  .tray :global(.doodle) { width: min(1.5rem, 5vw) }
  .doing { height: 3.6rem }
  .remove { width: 1.5rem }
}
