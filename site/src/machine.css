.machine { display: block; width: calc(1400 * var(--u)); max-width: none; overflow: visible }

.post { fill: none; stroke: #9aa7ab; stroke-width: 9 }
.strut { fill: none; stroke: #9aa7ab; stroke-width: 6; stroke-linecap: round }
.rack { fill: var(--chrome); stroke: #8c999d; stroke-width: 2 }
.rail { stroke: #7d8a8e; stroke-width: 8; stroke-linecap: round }

.flask { fill: #f3fbf9; stroke: #5d8a8a; stroke-width: 2.5 }
.stock { fill: var(--syrup) }
.shine { stroke: #ffffffb0; stroke-width: 5; stroke-linecap: round }
.label { fill: var(--paper); stroke: #5d8a8a; stroke-width: 1.5 }
.name { fill: var(--ink); font: bold 15px var(--font-heading); text-anchor: middle; letter-spacing: -0.4px }
.letter { display: none; fill: var(--ink); font: bold 34px var(--font-typed); text-anchor: middle }
.weight { fill: var(--ink) }
.barrier { stroke: #4b9dc0; stroke-width: 4; stroke-linecap: round }
.plumb-line { stroke: #5d8a8a70; stroke-width: 3; stroke-linecap: round; stroke-dasharray: 0 11 }
.tap, .collar { fill: var(--brass); stroke: #96691a; stroke-width: 2; stroke-linejoin: round }

.tray { fill: #8a9a9f; stroke: var(--chrome); stroke-width: 4 }
.puddle { fill: var(--syrup); stroke: #ffffff70; stroke-width: 1.5; transition: rx 300ms 100ms }

.carriage { transition: var(--carriage-step); --layer-animation: drop-in 420ms ease-out }
.carriage.rolling { transition: var(--carriage-return) }
.deck { fill: #33282a }
.knob { fill: #241b1d; stroke: #6b5c5e; stroke-width: 2 }
.lever { fill: none; stroke: #9aa7ab; stroke-width: 7; stroke-linecap: round; stroke-linejoin: round }
.coaster { fill: var(--brass) }
.number { fill: var(--cream); font: bold 15px var(--font-typed); text-anchor: middle }

.glass { animation: set-down 500ms backwards }
.rolling .glass { animation: set-down 500ms backwards, wobble 375ms 4 ease-in-out }
.glass.served { opacity: 0; scale: 1.25; transition: opacity 350ms 750ms, scale 500ms 400ms }

.bubble { fill: #fff; opacity: 0; animation: fizz 2300ms infinite linear }

@keyframes fizz { 30% { opacity: 0.55 } to { translate: 0 -16px } }
@keyframes drop-in { from { translate: 0 -150px; opacity: 0.6 } }
@keyframes set-down { from { opacity: 0; translate: 0 -24px } }
@keyframes wobble { 25% { rotate: -3deg } 75% { rotate: 3deg } }

@media (max-width: 860px) {
  /* Glass 1 ends a line at 0 and glass 4 starts one at 1300, so the drawing is moved right by 50. */
  .machine { width: 100cqw; height: calc(400 * var(--scene-u)); margin-inline: auto; translate: calc(100cqw * 50 / 1400); --layer-letter-size: 25px }
  .glass, .coaster, .number, .letter { transform: scaleX(var(--stretch)) }
  .strut { display: none }
}

/* On a phone a bottle's name would be too small to read, so it has its key's letter. */
@media (max-width: 600px) {
  .name { display: none }
  .letter { display: block }
  .label { y: 50px; height: 48px }
  .number { font-size: 22px }
}
