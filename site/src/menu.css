h2, h3, p, ul, li { margin: 0; padding: 0; list-style: none }
h2 { color: var(--deep-cherry); font: italic bold 1.05em var(--font-heading) }
.blank { color: #6d5b55; font-style: italic; text-align: center }

.menu { width: min(920px, 100vw - 24px); max-width: none }
.menu h2 { font-size: 34px }
.menu .blank { padding: 40px 0 }
header { display: flex; flex-wrap: wrap; align-items: center; justify-content: space-between; gap: 10px; padding-bottom: 12px; border-bottom: 3px dotted var(--cherry) }
header p { color: var(--teal); font: bold 14px var(--font-typed) }
.actions { display: flex; gap: 8px }

.items { display: grid; grid-template-columns: repeat(auto-fill, minmax(250px, 1fr)); gap: 14px 20px; --glass-width: 50px }
.items li { display: grid; grid-template-columns: auto 1fr; align-items: center; gap: 0 12px; break-inside: avoid }
h3 { font: bold 19px / 1.15 var(--font-typed) }
.recipe { margin-block: 2px; font: 14px / 1.25 var(--font-heading) }
.credit { color: #6d5b55; font: italic 12.5px var(--font-heading) }

/* A name stands beside its one picture, and over several. */
li:not(.shared) h3 { grid-area: 1 / 2; align-self: end }
li:not(.shared) .picture { grid-row: span 2 }
li:not(.shared) .about { align-self: start }
.items .shared { grid-row: span 2; align-content: center; row-gap: 4px }
.shared h3 { grid-column: span 2; padding-bottom: 2px; border-bottom: 2px dotted #c9bba8 }

.today {
  display: grid;
  grid-template-columns: minmax(0, 1fr);
  align-content: start;
  gap: 0.35em;
  padding: 0.65em 0.9em;
  border: 0.25em double var(--cherry);
  border-radius: 0.3em;
  background: var(--paper);
  box-shadow: 0 0.15em 0.4em #1f5f5b40;
  line-height: 1.35;
}

.today h2 { text-align: center }
.today .blank { padding-top: 0.9em; font-size: 0.9em }
.lines li { display: flex; align-items: baseline; gap: 0.3em; white-space: nowrap; animation: type-out 600ms steps(14) }
.lines li::before { content: ""; flex: 1; order: 1; border-bottom: 2px dotted #c9bba8 }
.lines b { overflow: hidden; font: bold 0.95em / 1.4 var(--font-typed); text-overflow: ellipsis }
.lines span { order: 2; font: italic 0.85em var(--font-heading) }

@keyframes type-out { from { clip-path: inset(0 100% 0 0) } to { clip-path: inset(0) } }

@media print {
  .menu { width: auto; print-color-adjust: exact }
  .actions { display: none }
}
