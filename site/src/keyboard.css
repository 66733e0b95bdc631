.keyboard { display: grid; justify-items: center; gap: calc(14 * var(--u)) }
.flavors { display: grid; grid-template-columns: repeat(7, calc(100 * var(--u))) }
.bars { display: flex; gap: calc(14 * var(--u)); width: calc(680 * var(--u)) }

.typebars { width: calc(700 * var(--u)); margin-top: calc(40 * var(--u)) }
.typebars text { fill: #4a3208; font: italic bold 17px var(--font-heading); text-anchor: middle }
.well { fill: #0c2a28; stroke: var(--brass); stroke-width: 2 }
.segment { fill: var(--brass) }
.typebar { stroke: var(--syrup, #6f8483); stroke-width: 4; stroke-linecap: round }
.swung { animation: swing 220ms ease-out }

.key { display: block; padding: 0; border: 0; background: none; opacity: 1; cursor: pointer; user-select: none }
.key[aria-disabled="true"] { cursor: not-allowed }
.key[aria-disabled="true"] .cap { filter: saturate(0.5) brightness(0.78) }

.cap {
  display: grid;
  place-content: center;
  position: relative;
  color: var(--ink);
  font-family: var(--font-typed);
  text-align: center;
  line-height: 1;
  box-shadow: 0 calc(6 * var(--u)) 0 #0a2422;
  transition: filter 200ms;

  /* A cap is replaced to restart its animation, and a press that had begun on it would be lost. */
  pointer-events: none;
}

.key:not([aria-disabled="true"]):hover .cap { filter: brightness(1.08) }
.lit .cap { box-shadow: 0 calc(6 * var(--u)) 0 #0a2422, 0 0 0 calc(5 * var(--u)) #ffd84d, 0 0 calc(26 * var(--u)) calc(10 * var(--u)) #ffe98a }
.struck { animation: strike 180ms ease-out }

.round .cap {
  width: calc(var(--key-size) * var(--u));
  aspect-ratio: 1;
  margin: auto;
  border: calc(5 * var(--u)) solid #e6ecee;
  border-radius: 50%;
  background: radial-gradient(circle at 35% 25%, #ffffff55, transparent 60%), var(--syrup);
  color: var(--on-syrup);
}

.round b { font-size: calc(32 * var(--u)) }
.round small { color: inherit; font-size: max(9px, calc(14 * var(--u))); font-weight: bold }

.bar { flex: 1 }
.space { flex: 3 }

.bar .cap {
  height: max(36px, calc(40 * var(--u)));
  border: calc(3 * var(--u)) solid #e6ecee;
  border-radius: calc(14 * var(--u));
  background: var(--cream);
  font-size: max(13px, calc(17 * var(--u)));
  font-weight: bold;
  white-space: nowrap;
}

@keyframes swing { 30% { scale: 1 0.1 } }
@keyframes strike { from { translate: 0 calc(6 * var(--u)); box-shadow: 0 0 0 #0a2422 } }

/* The tickets are larger in a narrow window, and need more room above the keys. */
@media (max-width: 860px) {
  .typebars { margin-block: calc(44 * var(--scene-u)) calc(172 * var(--u)); opacity: 0.4 }
}
