.coat { fill: var(--coat); stroke: var(--ink); stroke-width: 1.6; stroke-linejoin: round }
.pale { fill: #fff8ec }
.pink { fill: #e5838f }
.dark { fill: var(--ink) }
.beak { fill: #f0a52e }
.whiskers { stroke: var(--ink); stroke-width: 1 }
.line { fill: none; stroke: var(--ink); stroke-width: 2; stroke-linecap: round; stroke-linejoin: round }
.mouth.delighted { fill: var(--deep-cherry) }
