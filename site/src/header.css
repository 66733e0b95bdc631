/* The header is the shop's awning. */
header {
  position: relative;
  display: flex;
  flex-wrap: wrap;
  align-items: center;
  justify-content: space-between;
  gap: 6px 20px;
  padding: 9px 24px 5px;
  margin-bottom: 16px;
  background: var(--cherry);
  color: var(--paper);
}

header::after {
  content: "";
  position: absolute;
  inset: 100% 0 auto;
  height: 15px;
  background:
    radial-gradient(18px 14px at 18px 0, var(--cherry) 96%, transparent) 0 0 / 72px 15px,
    radial-gradient(18px 14px at 54px 0, var(--paper) 96%, transparent) 0 0 / 72px 15px;
  filter: drop-shadow(0 2px 1px #0003);
}

h1 { margin: 0; color: inherit; font: italic bold 24px var(--font-heading); white-space: nowrap }
h1 span { color: #ffe9a8; font: bold 22px var(--font-typed) }

.week { gap: 4px; margin: 0; padding: 0; border: 0; box-shadow: none; overflow: visible }

.week :global([role="tab"]) {
  display: grid;
  justify-items: center;
  gap: 0;
  min-width: 46px;
  min-height: 36px;
  margin: 0;
  padding: 3px 6px;
  border: 0;
  border-radius: 8px;
  background: #00000026;
  box-shadow: none;
  color: var(--paper);
  font: bold 14px / 1.15 var(--font-heading);
}

.week :global([role="tab"][aria-selected="true"]) { background: var(--paper); color: var(--deep-cherry) }
.tab-stars { font-size: 10px; letter-spacing: 0.5px }

.tools { display: flex; gap: 6px }
.tool { border: 0; background: var(--paper); color: var(--deep-cherry); font-weight: bold }
.tool:hover { background: #ffe9a8 }
.count { min-width: 1.6em; padding: 0 0.35em; border-radius: 1em; background: var(--cherry); color: #fff; font-size: 12px; line-height: 1.6 }
header :global(:focus-visible) { outline: 2px solid #ffe9a8; outline-offset: 1px }

@media (max-width: 1120px) {
  .tools .words { display: none }
  .week { gap: 2px }
  .week :global([role="tab"]) { min-width: 0; padding-inline: 3px }
}

@media (max-width: 860px) {
  header { gap: 4px 8px; padding: 4px 10px 2px; margin-bottom: 14px }
  h1 { font-size: 17px; line-height: 1.05 }
  h1 span { display: block; font-size: 16px }
  .week { order: 1; width: 100% }
  .week :global([role="tab"]) { flex: auto; padding-inline: 0 }
  .tool { min-height: 36px }
}
