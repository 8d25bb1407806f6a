text { text-anchor: middle; font-size: 19px; font-weight: 700; fill: var(--ink) }
.name { font-size: 13px; fill: white }
.either { font-size: 11px }
.apron { fill: var(--apron) }
.crumbs { stroke: #c9a227; stroke-width: 3.5; stroke-linecap: round }
.balloon { fill: white; stroke: var(--ink); stroke-width: 1.4; stroke-linejoin: round }
.waiting .balloon { fill: #ffe0dc; stroke: var(--ketchup); stroke-width: 3 }
.heart { fill: #e8567c }
