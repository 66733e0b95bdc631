.board {
  display: grid;
  padding: 0.55em 0.7em;
  border-radius: 0.5em;
  background: var(--paper);
  box-shadow: 0 0.15em 0.4em #1f5f5b40;
  line-height: 1.25;
}

h2, p, ol, ul, li, dl, dd { margin: 0; padding: 0; list-style: none }
h2 { color: var(--deep-cherry); font: italic bold 1.05em var(--font-heading); text-align: center }

.chalk { gap: 0.4em; align-content: space-evenly; border: 0.4em solid #b9824f; background: #26352f; color: #f4f1e6 }
.figures { display: flex; justify-content: space-between; padding-bottom: 0.35em; border-bottom: 1px dashed #ffffff50; text-align: center }
.figures div { display: grid; flex: 1 }
.figures:has(.best) { gap: 0.4em }
.figures:has(.best) dd { font-size: 1.35em }
.best dd { color: #ffd84d }
dt { color: #b9d3c6; font-size: 0.8em; font-weight: normal }
dd { font: bold 1.55em / 1.1 var(--font-typed) }

.goals { display: grid; gap: 0.15em }
.goal { display: flex; align-items: center; gap: 0.5em }
.star { width: 1.1em; height: 1.1em; color: #e0a828 }
.earned .star { fill: #ffd84d }
.missed { opacity: 0.6 }
.missed .aim { text-decoration: line-through }
.missed .star { color: inherit }

.waiting { grid-template-rows: auto 1fr auto; gap: 0.15em; text-align: center }
.stools { place-self: center; width: 100%; max-width: 15em }
.leg { stroke: #aab6ba; stroke-width: 4; stroke-linecap: round }
.cushion { fill: #e58591 }
.more { color: #6d5b55; font-size: 0.8em }
.queue { display: grid; grid-template-columns: repeat(4, 1fr); gap: 0.4em; align-content: center }
.queue li { display: grid; gap: 0.2em; font-size: 0.85em; animation: come-in 400ms ease-out }
.queue b { font-family: var(--font-heading) }
.face { justify-self: center; width: 3.3em }
.wish { display: flex; justify-content: center }
.wish i { width: 0.8em; height: 0.8em; background: var(--syrup); box-shadow: inset 0 0 0 1px #0002 }
.mixed i { border-radius: 50% }

.weights { grid-template-columns: auto 1fr; gap: 0.8em }
.weights ol { display: grid; overflow: hidden; border: 2px solid #5d8a8a; border-top: 0; border-radius: 0 0 0.6em 0.6em }
.weights li { align-content: center; padding: 0.1em 0.7em; background: var(--syrup); color: var(--on-syrup); font-size: 0.85em; text-align: center }
.weights p { display: grid; align-content: space-between; font-size: 0.9em }
.weights b { color: var(--deep-cherry); font: italic bold 1.1em var(--font-heading) }

@keyframes come-in { from { opacity: 0; translate: 2em } }
