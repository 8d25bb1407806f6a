.chart { display: grid; grid-template-columns: 5rem minmax(0, 1fr); row-gap: .4rem; padding: 0 .75rem .6rem; font-size: .72rem }
.morning { align-self: center; color: var(--muted-foreground) }
.names { padding-top: 1.1rem; white-space: nowrap }
.names div { display: flex; align-items: center; gap: .2rem }
.names .of-cook { font-size: .85rem; font-weight: 700 }
.names .of-thing { color: var(--muted-foreground) }
.names :global(.portrait) { width: 1.5rem; height: 1.5rem }
.of-cook { height: 1.65rem }
.of-thing { height: 1.1rem }

/* In very wide lanes the ticks widen too, so that the view never goes beyond the bars' reach. For
   the percentage, the strip and each lane are as wide as the view. */
.lanes { --tick: max(8px, 100% / var(--reach)); contain: strict; position: relative; overflow: hidden }
.lanes p { position: absolute; inset: 40% 1rem auto; font-size: .9rem; text-align: center; color: var(--muted-foreground) }

/* This changes with every frame. If it were inherited, every bar would be restyled each time. */
@property --now { syntax: "<number>"; inherits: false; initial-value: 0 }

/* The strip stays put until the present is most of the way across, and then it slides. */
.strip { position: absolute; top: 0; bottom: 0; width: 100%; left: min(1px, 88% - var(--now) * var(--tick)) }

/* The mark of a cook who has just gone home sticks out past the present. */
.strip.roomy { left: min(1px, min(88%, 100% - 4rem) - var(--now) * var(--tick)) }

.strip::after {
  --now: inherit;
  content: "";
  position: absolute;
  inset: 1rem auto 0 calc(var(--now) * var(--tick) - 1px);
  border-left: 2px solid var(--foreground);
}

.ruler { height: 1.1rem; color: var(--muted-foreground) }

.ruler span {
  position: absolute;
  inset: 0 auto 0 calc(var(--from) * var(--tick));
  padding-left: 3px;
  border-left: 1px solid color-mix(in srgb, var(--foreground) 9%, transparent);
}

.lane { position: relative }

.bar {
  position: absolute;
  inset: 1.5px auto 1.5px calc(var(--from) * var(--tick));
  display: flex;
  align-items: center;
  justify-content: center;
  width: calc((var(--to) - var(--from)) * var(--tick) - 1px);
  height: auto;
  min-height: 0;
  overflow: clip;
  font-size: inherit;
  line-height: 1.2;
  color: var(--ink);
  border-radius: 4px;
  cursor: pointer;
}

/* A long bar's caption stays in sight, wherever the bar's middle is. */
.caption { position: sticky; inset-inline: 0; display: flex; align-items: center; gap: 2px; max-width: 100% }
.caption span { overflow: hidden; white-space: nowrap; text-overflow: ellipsis }
.caption :global(.doodle) { width: 1.25rem; max-width: 100% }

.walk { background: linear-gradient(var(--apron) 0 0) center / 100% 3px no-repeat }
.work { background: color-mix(in srgb, var(--apron) 55%, white) }
.watch, .runny { background: #fdeeb5 }
.shrug { background: light-dark(#5d534f, #b5aaa4) }
.wait { font-weight: 700; background: repeating-linear-gradient(135deg, #ffd9d4 0 4px, #ffbfb7 0 8px); box-shadow: inset 0 0 0 1px var(--ketchup) }
.home { color: var(--foreground); background: var(--muted); box-shadow: inset 2px 0 0 var(--apron) }
.bar.home { justify-content: start; min-width: max-content; padding-inline: 3px }
.nothing { color: white; background: var(--apron) }
.ready { background: var(--yolk) }
.ruined { color: white; background: #57443c }

.legend { --apron: #7a8794; display: flex; flex-wrap: wrap; gap: 0 .7rem; font-size: .72rem; color: var(--muted-foreground) }
.legend i { display: inline-block; width: .8rem; height: .8rem; margin-right: .25rem; vertical-align: -2px; border-radius: 3px }
