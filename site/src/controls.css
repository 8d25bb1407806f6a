.controls { display: flex; flex-wrap: wrap; align-items: center; gap: .5rem; padding: .5rem .75rem }
.controls > div { display: flex }
.play { min-width: 9.5rem }
time { margin-inline-start: auto; font: 700 1.5rem/1 var(--font-heading); font-variant-numeric: lining-nums tabular-nums }
