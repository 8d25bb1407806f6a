.ring { fill: none; stroke: var(--ketchup); stroke-width: 4 }
.arrow { fill: var(--ketchup) }
.wanted { fill: #ffe0dc; stroke: var(--ketchup); stroke-width: 2 }
