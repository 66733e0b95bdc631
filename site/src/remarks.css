.remarks {
  --size: max(15px, 17 * var(--u));
  align-content: center;
  min-height: calc(2.4 * var(--size));
  margin: 0;
  color: var(--paper);
  font-size: var(--size);
  line-height: 1.2;
  text-align: center;
}

.remarks.longest { font-size: calc(0.85 * var(--size)) }
.remarks strong { color: #ffe9a8 }

@media (max-width: 860px) {
  .remarks { --size: 14px; min-height: 68px }
  .remarks.long { font-size: 12px; line-height: 1.12 }
  .remarks.longest { font-size: 10px; line-height: 1.12 }
}
