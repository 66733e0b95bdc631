.help { width: min(780px, 100vw - 24px); max-width: none }
header { display: flex; align-items: center; justify-content: space-between }
h2 { margin: 0; color: var(--deep-cherry); font: italic bold 30px var(--font-heading) }
p { margin: 14px 0; color: var(--ink) }

.examples { display: grid; grid-template-columns: repeat(auto-fit, minmax(190px, 1fr)); gap: 12px }
figure { margin: 0; padding: 0 12px 10px; border-radius: 10px; background: #e3f3ea; --glass-width: 52px }
figcaption { margin-top: 6px; color: var(--ink); font-size: 14px; line-height: 1.3 }
.pair { display: flex; align-items: center; justify-content: center; gap: 8px }
.pair span { display: grid; justify-items: center; padding-top: 20px; font: bold 13px var(--font-typed) }

.help .keys { display: block; columns: 200px; column-gap: 28px; font-size: 14px }
.keys :global(div) { break-inside: avoid }
