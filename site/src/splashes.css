/* Each of these is invisible once its animation has ended. */
.stream, .drop, .drink-name { opacity: 0; pointer-events: none }

.stream {
  stroke: var(--syrup);
  stroke-width: 10;
  stroke-linecap: round;
  stroke-dasharray: 100 200;
  animation: pour 230ms linear;
}

.drop { fill: var(--syrup); stroke: #00000030; animation: fly 700ms linear }

.drink-name {
  fill: var(--deep-cherry);
  stroke: var(--paper);
  stroke-width: 7;
  stroke-linejoin: round;
  paint-order: stroke;
  font: bold 28px var(--font-typed);
  text-anchor: middle;
  animation: announce 1600ms ease-out;
}

@keyframes pour {
  from { opacity: 1; stroke-dashoffset: 70 }
  to { opacity: 1; stroke-dashoffset: -100 }
}

@keyframes fly {
  from { opacity: 1; animation-timing-function: ease-out }
  35% { translate: calc(var(--reach) * 0.6) -34px; animation-timing-function: ease-in }
  to { opacity: 1; translate: var(--reach) 175px }
}

@keyframes announce {
  15%, 75% { opacity: 1 }
  to { translate: 0 -34px }
}

@media (max-width: 600px) {
  .drink-name { font-size: 44px }
}
