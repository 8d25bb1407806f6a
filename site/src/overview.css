.overview { position: relative; background: var(--muted); border-radius: 6px }
.overview:has(:focus-visible) { outline: 2px solid var(--ring) }
svg { display: block; width: 100%; height: 1.75rem; border-radius: 6px }

.busy { stroke: var(--apron); stroke-width: 5; opacity: .4 }
.waits { stroke: #e0392d; stroke-width: 5 }
.unseen { fill: var(--muted) }
.now { stroke: var(--foreground); stroke-width: 4; vector-effect: non-scaling-stroke }

input { position: absolute; inset: 0 auto 0 0; min-width: 0; height: 100%; margin: 0; opacity: 0; appearance: none; cursor: ew-resize }
input::-webkit-slider-thumb { width: 4px; height: 1.75rem; appearance: none }
input::-moz-range-thumb { width: 4px; height: 1.75rem }
