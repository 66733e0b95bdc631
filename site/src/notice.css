/* It has just the lesson's space, so its type is smaller the more warnings there are. */
.notice {
  position: absolute;
  inset: 0;
  display: flex;
  align-items: center;
  justify-content: space-between;
  gap: 10px;
  padding: 0 4px 0 12px;
  border: 2px solid var(--cherry);
  border-radius: var(--radius);
  background: var(--paper);
  color: var(--deep-cherry);
  font-size: calc(15.5px - 1.5px * var(--count));
  font-weight: bold;
  line-height: 1.1;
}

@media (max-width: 860px) {
  .notice { gap: 2px; padding: 0 0 0 6px; border-width: 1px; font-size: calc(14.5px - 1.5px * var(--count)); line-height: 1 }
  .notice:has(span + span) { font-weight: normal }
  button { min-height: 32px; padding-inline: 6px }
}
