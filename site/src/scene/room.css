text { text-anchor: middle; font-weight: 700; fill: var(--ink) }
.caption { font-size: 13px }
.name { font-size: 13px; fill: white }
.apron { fill: var(--apron) }
.bowl { fill: var(--apron, #6fb3e0) }
.jug { fill: none }
.shelf .jug { stroke: var(--apron); stroke-width: 3.5 }
.tally { font-size: 26px; fill: #b5322a }
.chalk { font: italic 14px var(--font-heading); fill: #f4f1e6 }
.stencil { font-size: 13px; fill: #6b4820 }
.vacancy { fill: none; stroke: var(--ink); stroke-dasharray: 3 4; opacity: .4 }
.flame { fill: none; stroke: #f2683a; stroke-width: 6; stroke-dasharray: 1 8.2; stroke-linecap: round }
.smoke { fill: none; stroke: #6d6a6a; stroke-width: 6; stroke-linecap: round; opacity: .6 }

/* On a phone, Counts gives these at a size that can be read. The tally has room to grow. */
@media (max-width: 40rem) {
  .count { display: none }
  .served { font-size: 22px; transform: translateY(-6px) }
  .tally { font-size: 36px }
}

@media (prefers-reduced-motion: no-preference) {
  .order-up { animation: slide-in .35s ease-out }
}

@keyframes slide-in {
  from { transform: translate(-70px, -14px) }
}
