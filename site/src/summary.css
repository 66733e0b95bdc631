.summary { width: min(640px, 100vw - 24px); max-width: none; text-align: center }
.summary:has(.drinks li:nth-child(9)) { width: min(920px, 100vw - 24px) }
.day { margin: 0; color: var(--teal); font: bold 14px var(--font-typed); text-transform: uppercase }
h2 { margin: 0; padding: 0; color: var(--deep-cherry); font: italic bold 34px / 1.1 var(--font-heading) }
ul, li { margin: 0; padding: 0; list-style: none }

.stars { display: flex; justify-content: center; gap: 16px; margin-block: 14px }
.stars li { display: grid; flex: 0 1 140px; justify-items: center; align-content: start; gap: 2px; font-size: 14px }
.star { width: 56px; height: 56px; color: #c9bba8; stroke-width: 1.3 }
.missed .aim { color: #6d5b55; text-decoration: line-through }
.earned .star { color: #b9821a; fill: #ffd84d; animation: award 400ms calc(var(--order) * 220ms) backwards ease-out }

.tally { margin: 0; color: var(--ink) }
.warning { margin: 0; color: var(--deep-cherry); font-size: 14px; font-weight: bold }
.drinks { display: flex; flex-wrap: wrap; justify-content: center; gap: 10px 4px; margin-top: 16px; max-height: max(100dvh - 440px, 150px); overflow-y: auto }
.drinks li { display: grid; justify-items: center; align-content: start; width: 136px; font: bold 13px / 1.15 var(--font-typed) }
footer { display: flex; flex-wrap: wrap; justify-content: center; gap: 10px }

/* On a phone the words and buttons above and below take more lines. */
@media (max-width: 600px) {
  .drinks { max-height: max(100dvh - 490px, 150px) }
  .warning + .drinks { max-height: max(100dvh - 535px, 105px) }
}

@keyframes award { from { opacity: 0; scale: 2.2; rotate: -50deg } }
