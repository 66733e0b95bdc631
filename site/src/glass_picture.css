.standalone { width: var(--glass-width, 44px) }

.back { fill: #ffffff8c }
.wall { fill: none; stroke: #5d8a8a; stroke-width: 3; stroke-linecap: round }
.foot { fill: #e9f6f4; stroke: #5d8a8a; stroke-width: 2.5; stroke-linejoin: round }
.shine { stroke: #ffffff66; stroke-width: 4; stroke-linecap: round }
.slosh-line { stroke: var(--cherry); stroke-width: 2; stroke-dasharray: 6 5 }

.syrup { fill: var(--syrup) }
.cube { fill: #f4fcff; stroke: #72b9d6; stroke-width: 1.5 }
.layer text { fill: var(--on-syrup); font: bold var(--layer-letter-size, 15px) var(--font-typed); text-anchor: middle }

/* A new layer drops in from the rim, and the lighter ones rise to let it by. */
.layer { animation: var(--layer-animation, none); transition: translate 300ms 150ms ease-in-out }

.straw { fill: none; stroke: #fff; stroke-width: 6; stroke-linejoin: round; stroke-linecap: round }
.stripes { stroke: var(--cherry); stroke-dasharray: 7 7; stroke-linecap: butt }
.stem { fill: none; stroke: #4c6b2c; stroke-width: 2; stroke-linecap: round }
.cherry { fill: #b5122e }
.glint { fill: #ffffffa0 }
