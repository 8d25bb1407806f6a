.days { margin: 0; border: 0; box-shadow: none }
.days :global([role=tab]) { flex-direction: column; gap: 0; height: auto; padding: .15rem .6rem .3rem; font-weight: 700 }

.stars, .star { display: inline-flex }
.star :global(svg) { width: .8rem; height: .8rem; color: var(--muted-foreground) }
.earned :global(svg) { fill: var(--yolk); color: #b07d00 }

.briefing { display: flex; align-items: center; gap: .75rem; padding: .5rem .75rem }
.briefing > p { flex: 1; margin: 0; font-size: .9rem; line-height: 1.3 }
.briefing b { font-family: var(--font-heading) }

.scoreboard { display: grid; grid-template-columns: 1fr 1.2fr 1fr; gap: .5rem; padding: .45rem .75rem }
.scoreboard p { display: flex; align-items: center; gap: 0 .3rem; margin: 0 }
.figure { flex-wrap: wrap; font-size: .8rem; line-height: 1.1 }
.figure b { font: 700 1.5rem/1.2 var(--font-heading); font-variant-numeric: lining-nums tabular-nums }
.figure small { display: block; font-size: .7rem }
.figure :global(button) { width: 1.75rem; height: 1.75rem; min-height: 0; padding: 0; color: var(--primary-text) }
.goal { font-size: .75rem; color: var(--muted-foreground) }

@media (max-width: 34rem) {
  .days :global([role=tab]) { flex: 1; min-width: 0; padding-inline: 0 }
  .stars :global(svg) { width: .7rem; height: .7rem }
  .figure b { width: 100% }
}
