.board {
  display: grid;
  padding: 0.55em 0.7em;
  border-radius: 0.5em;
  background: var(--paper);
  box-shadow: 0 0.15em 0.4em #1f5f5b40;
  line-height: 1.25;
}

h2, p, ol, ul, li, dl, dd { margin: 0; padding: 0; list-style: none }
h2 { color: var(--deep-cherry); font: italic bold 1.05em var(--font-heading); text-align: center }

.chalk { gap: 0.4em; align-content: space-evenly; border: 0.4em solid #b9824f; background: #26352f; color: #f4f1e6 }
.figures { display: flex; justify-content: space-between; padding-bottom: 0.35em; border-bottom: 1px dashed #ffffff50; text-align: center }
.figures div { display: grid; flex: 1 }
.figures:has(.best) { gap: 0.4em }
.figures:has(.best) dd { font-size: 1.35em }
.best dd { color: #ffd84d }
dt { color: #b9d3c6; font-size: 0.8em; font-weight: normal }
dd { font: bold 1.55em / 1.1 var(--font-typed) }

.slate { display: none }

@media (max-width: 860px) {
  .slate { position: absolute; top: 4px; left: calc(50% - 50cqw + 4px); display: flex; gap: 0; width: 23cqw; padding: 0.2em 0; border-width: 3px; font-size: max(12px, 2.4cqw); text-align: center }
  .slate div { flex: 1 }
  .slate dt { font-size: 0.9em }
  .slate dd { font-size: 1.4em }
}

.goals { display: grid; gap: 0.15em }
.goal { display: flex; align-items: center; gap: 0.5em }
.star { width: 1.1em; height: 1.1em; color: #e0a828 }
.earned .star { fill: #ffd84d }
.missed { opacity: 0.6 }
.missed .aim { text-decoration: line-through }
.missed .star { color: inherit }

.waiting { grid-template-rows: auto 1fr auto; gap: 0.15em; text-align: center }
.stools { place-self: center; width: 100%; max-width: 15em }
.leg { stroke: #aab6ba; stroke-width: 4; stroke-linecap: round }
.cushion { fill: #e58591 }
.more { margin-inline: -0.75em; color: #6d5b55; font-size: 0.8em }

/* Each customer has a row, which leaves room for five chips with letters that can be read. */
.queue { display: grid; gap: 1px; align-content: start }
.queue li { display: grid; grid-template-columns: 1.75em 3.4em auto minmax(0, 1fr); align-items: center; gap: 0.25em; font-size: 0.85em; animation: come-in 400ms ease-out }
.queue b { font-family: var(--font-heading); text-align: left }
.face { width: 100% }
.wish { display: grid; grid-template-columns: repeat(5, 1.25em); font: bold max(12px, 1.15em) / 1.25 var(--font-sans) }
.wish i { background: var(--syrup); color: var(--on-syrup); font-style: normal; box-shadow: inset 0 0 0 1px #0002 }
.mixed i { border-radius: 50% }

.weights { grid-template-columns: auto 1fr; gap: 0.8em }
.weights ol { display: grid; overflow: hidden; border: 2px solid #5d8a8a; border-top: 0; border-radius: 0 0 0.6em 0.6em }
.weights li { align-content: center; padding: 0.1em 0.7em; background: var(--syrup); color: var(--on-syrup); font-size: 0.85em; text-align: center }
.weights p { display: grid; align-content: space-between; font-size: 0.9em }
.weights b { color: var(--deep-cherry); font: italic bold 1.1em var(--font-heading) }

@keyframes come-in { from { opacity: 0; translate: 2em } }
