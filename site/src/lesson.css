.lesson {
  display: grid;
  grid-template-columns: auto 1fr auto;
  align-items: center;
  gap: 4px 20px;
  justify-self: center;
  width: calc(1356 * var(--u));
  min-height: 52px;
  padding-top: 4px;
}

.lesson h2 { margin: 0; color: var(--deep-cherry); font: italic bold 22px / 1.05 var(--font-heading) }
.lesson small { display: block; color: var(--teal); font: bold 13px var(--font-typed); text-transform: uppercase }
.lesson p { margin: 0; font-size: max(14px, calc(17 * var(--u))); line-height: 1.3 }

.message { position: relative; align-self: stretch; align-content: center; min-height: 38px }
.warned p { visibility: hidden }
.showing b { color: var(--deep-cherry) }
.show-me { min-width: 124px }
.controls { display: flex; align-items: center; gap: 8px }

@media (max-width: 860px) {
  .lesson { position: relative; grid-template-columns: 1fr auto; row-gap: 0; width: 100%; padding: 2px 12px 0 }
  .lesson h2 { font-size: 19px }
  .lesson small { display: inline }
  .special { column-gap: 8px }
  .special h2 { font-size: 17px }
  .special small { display: block; line-height: 1 }
  .lesson button { min-height: 32px }

  /* The heading's row is full, but there's room beside the bottles. */
  .lesson .show-me { position: absolute; z-index: 3; top: calc(100% + 4px); right: 4px; flex-direction: column; gap: 0; width: 17cqw; min-width: 0; height: 44px; padding: 0 2px; font-size: 12px; line-height: 1.15; white-space: normal }

  .lesson p { font-size: 13.5px; line-height: 1.2 }
  .message { order: 1; grid-column: span 2 }
}
