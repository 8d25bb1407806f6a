text { text-anchor: middle; font-family: var(--font-heading); font-weight: 800; fill: #fffaf0 }
.sign { font-size: 25px }
.livery { font-size: 15px; letter-spacing: 6px }
.bulbs { fill: none; stroke: var(--yolk); stroke-width: 4; stroke-linecap: round; stroke-dasharray: 0 9 }
.window { fill: #8fa6b3; transition: fill .3s }
.window.fed { fill: #ffe993 }

@media (prefers-reduced-motion: no-preference) {
  .bus { animation: pull-up 1.4s cubic-bezier(.1, .7, .3, 1) }
}

@keyframes pull-up {
  from { transform: translateX(-820px) }
}
