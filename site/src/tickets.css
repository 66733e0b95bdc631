.tickets {
  /* A ticket's own unit, which a phone's layout makes larger than the machine's. */
  --t: var(--u);

  position: absolute;
  z-index: 2;
  top: calc(358 * var(--u));
  left: calc(350 * var(--u));
  display: grid;
  grid-template-columns: repeat(4, calc(100 * var(--t)));
  margin: 0;
  padding: 0;
  list-style: none;
  translate: calc(var(--column) * 100 * var(--u));
  transition: var(--carriage-step);

  /* The list's box is as tall as its tallest ticket, so only the tickets themselves take a press. */
  pointer-events: none;
}

.tickets.rolling { transition: var(--carriage-return) }
li, p { margin: 0 }

.slip {
  margin: 0 calc(2 * var(--t));
  padding: calc(3 * var(--t));
  border-top: calc(3 * var(--t)) solid var(--brass);
  border-radius: 0 0 calc(6 * var(--t)) calc(6 * var(--t));
  background: var(--paper);
  box-shadow: 0 calc(3 * var(--t)) calc(5 * var(--t)) #0005;
  font-size: calc(13 * var(--t));
  line-height: 1.15;
  text-align: center;
  transform-origin: top;
  animation: unroll 400ms;
  pointer-events: auto;
}

.who { display: grid; grid-template-columns: calc(34 * var(--t)) 1fr; gap: 0 calc(3 * var(--t)); align-items: center; text-align: left }
.closed .who b { grid-row: span 2 }
.who b { font-family: var(--font-heading); font-size: 1.08em }
.face { grid-row: span 2; width: 100% }

.patience {
  --fill: #9bd8b4;
  display: block;
  border-radius: 1em;
  background: linear-gradient(90deg, var(--fill) var(--left), #e9e0d2 0);
  color: var(--ink);
  font-size: 0.9em;
  font-weight: bold;
  text-align: center;
}

.patience.restless { --fill: #f5c04e }
.patience.cross { --fill: #f0757f; outline: 1px solid var(--cherry) }

.layers { display: grid; margin: calc(2 * var(--t)) 0; padding: 0; list-style: none }

.layers li {
  display: grid;
  grid-template-columns: 1.25em 1fr;
  align-items: center;
  height: calc(18 * var(--t));
  padding-left: 0.15em;
  background: var(--syrup);
  color: var(--on-syrup);
  text-align: left;
}

.layers.mixed { gap: calc(1.5 * var(--t)) }
.mixed li { height: calc(17 * var(--t)); border-radius: 1em }
.layers li.done { background: color-mix(in srgb, var(--syrup) 22%, var(--paper)); color: #6d5b55 }
.done .flavor { text-decoration: line-through }
.mark { display: grid; place-items: center; font: bold 1.1em / 1 var(--font-typed) }
.style { color: #6d5b55; font-size: 0.9em; font-style: italic }

.rinse {
  display: flex;
  justify-content: center;
  gap: 0.4em;
  width: 100%;
  min-height: 0;
  padding: 0.05em;
  border: 2px dashed var(--cherry);
  border-radius: 0.3em;
  background: #fff;
  color: var(--deep-cherry);
  font-size: 1em;
  font-weight: bold;
  line-height: 1.15;
  animation: unroll 200ms;
}

.rinse kbd { padding: 0 0.3em; border: 0; background: var(--deep-cherry); color: #fff; font: inherit; box-shadow: none }

.stamp {
  width: fit-content;
  margin: 0.4em auto;
  padding: 0.1em 0.35em;
  border: 2px solid;
  border-radius: 0.3em;
  color: #1d7a4c;
  font-weight: bold;
  rotate: -6deg;
  animation: stamp 200ms ease-in;
}

.stamp.gone { color: var(--cherry) }
.drink-name { padding-bottom: 0.3em; font: bold 1em / 1.1 var(--font-typed) }

@keyframes unroll { from { scale: 1 0 } }
@keyframes stamp { from { scale: 2.2; opacity: 0 } }

/* In a narrow window the tickets are wider than their glasses, so they stay put and are numbered. */
@media (max-width: 860px) {
  .tickets { --t: calc(1.78 * var(--u)); top: calc(408 * var(--scene-u)); left: 50%; translate: -50%; transition: none }
  .slip { position: relative; border-top-width: calc(14 * var(--t)) }

  .slip::before {
    content: attr(aria-label);
    position: absolute;
    inset: calc(-14 * var(--t)) 0 auto;
    font: bold 0.9em / calc(14 * var(--t)) var(--font-typed);
  }

  .layers li { height: calc(16 * var(--t)) }
  .mixed li { height: calc(15 * var(--t)) }
  .rinse { padding-block: 0.25em }
  .rinse kbd { display: none }
}
