.picker { position: relative; display: flex; align-items: center; gap: 3px }
form { display: block; margin: 0 }
button { width: 32px; min-height: 32px; padding: 0 }

/* A phone zooms in on a field with smaller type. */
input { width: 48px; height: 32px; min-height: 0; padding: 0 2px; background: var(--paper); font: bold 16px var(--font-typed); text-align: center }

/* It hangs below the box, so that nothing moves. */
.refusal {
  position: absolute;
  z-index: 3;
  top: calc(100% + 2px);
  left: 50%;
  margin: 0;
  padding: 4px 10px;
  border-radius: 6px;
  background: var(--deep-cherry);
  color: var(--paper);
  font-size: 14px;
  font-weight: bold;
  white-space: nowrap;
  translate: -50%;
  pointer-events: none;
}
