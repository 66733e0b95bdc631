.page {
  container-type: inline-size;
  display: grid;
  grid-template-rows: auto 1fr;
  min-height: 100dvh;
  overflow-x: clip;
  background: repeating-linear-gradient(90deg, var(--mint) 0 36px, #d9efe3 36px 72px) center;
  color: var(--ink);
}

/* The header is the shop's awning. */
header {
  position: relative;
  display: flex;
  flex-wrap: wrap;
  align-items: center;
  justify-content: space-between;
  gap: 6px 20px;
  padding: 9px 24px 5px;
  margin-bottom: 16px;
  background: var(--cherry);
  color: var(--paper);
}

header::after {
  content: "";
  position: absolute;
  inset: 100% 0 auto;
  height: 15px;
  background:
    radial-gradient(18px 14px at 18px 0, var(--cherry) 96%, transparent) 0 0 / 72px 15px,
    radial-gradient(18px 14px at 54px 0, var(--paper) 96%, transparent) 0 0 / 72px 15px;
  filter: drop-shadow(0 2px 1px #0003);
}

h1 { margin: 0; color: inherit; font: italic bold 24px var(--font-heading); white-space: nowrap }
h1 span { color: #ffe9a8; font: bold 22px var(--font-typed) }

main {
  /* One of the machine's SVG units. The machine and two lines of remarks fit the window, unless
     that's very short. In a short one, the remarks and the bottom row of keys stop shrinking. */
  --u-by-height: min((100dvh - 126px) / 744, (100dvh - 195px) / 663);
  --u: min(100cqw / 1400, max(var(--u-by-height), 0.64px), 1.5px);
  --key-size: 76;

  /* The carriage waits for the pour before it steps, and the tickets move with it. */
  --carriage-step: translate 110ms 110ms ease-out;
  --carriage-return: translate 1500ms cubic-bezier(0.45, 0, 0.4, 1);

  display: grid;
}

.week { gap: 4px; margin: 0; padding: 0; border: 0; box-shadow: none; overflow: visible }

.week :global([role="tab"]) {
  display: grid;
  justify-items: center;
  gap: 0;
  min-width: 46px;
  min-height: 36px;
  margin: 0;
  padding: 3px 6px;
  border: 0;
  border-radius: 8px;
  background: #00000026;
  box-shadow: none;
  color: var(--paper);
  font: bold 14px / 1.15 var(--font-heading);
}

.week :global([role="tab"][aria-selected="true"]) { background: var(--paper); color: var(--deep-cherry) }
.tab-stars { font-size: 10px; letter-spacing: 0.5px }

.tools { display: flex; gap: 6px }
.tool { border: 0; background: var(--paper); color: var(--deep-cherry); font-weight: bold }
.tool:hover { background: #ffe9a8 }
.count { min-width: 1.6em; padding: 0 0.35em; border-radius: 1em; background: var(--cherry); color: #fff; font-size: 12px; line-height: 1.6 }
header :global(:focus-visible) { outline: 2px solid #ffe9a8; outline-offset: 1px }

.shop { display: grid; grid-template: auto auto 1fr / minmax(0, 1fr); margin: 0; padding: 0 }

.lesson {
  display: grid;
  grid-template-columns: auto 1fr auto;
  align-items: center;
  gap: 4px 20px;
  justify-self: center;
  width: calc(1356 * var(--u));
  min-height: 52px;
  padding-top: 4px;
}

.lesson h2 { margin: 0; color: var(--deep-cherry); font: italic bold 22px / 1.05 var(--font-heading) }
.lesson small { display: block; color: var(--teal); font: bold 13px var(--font-typed); text-transform: uppercase }
.lesson p { margin: 0; font-size: max(14px, calc(17 * var(--u))); line-height: 1.3 }

.message { position: relative; align-self: stretch; align-content: center; min-height: 38px }
.warned p { visibility: hidden }
.showing b { color: var(--deep-cherry) }
.show-me { min-width: 124px }
.controls { display: flex; align-items: center; gap: 8px }

.corner { position: absolute; pointer-events: auto; width: calc(272 * var(--u)); font-size: calc(16.5 * var(--u)) }
.top { top: calc(14 * var(--u)); height: calc(168 * var(--u)) }
.bottom { bottom: calc(8 * var(--u)); height: calc(152 * var(--u)) }
.left { left: calc(22 * var(--u)) }
.right { right: calc(22 * var(--u)) }

/* The boards hang in the stage's corners. */
.stage, .boards { position: relative; display: grid; grid-area: 2 / 1; justify-self: center; width: calc(1400 * var(--u)) }
.boards { pointer-events: none }
.scene { position: relative; z-index: 1; pointer-events: none }

.body {
  justify-self: center;
  width: calc(790 * var(--u));
  margin-top: calc(-34 * var(--u));
  padding-bottom: calc(20 * var(--u));
  border-radius: calc(30 * var(--u)) calc(30 * var(--u)) calc(14 * var(--u)) calc(14 * var(--u));
  background: linear-gradient(#2f837c, var(--teal) 45%, #174a47);
  box-shadow: inset 0 calc(-7 * var(--u)) 0 #0f3432, inset calc(8 * var(--u)) 0 calc(10 * var(--u)) #ffffff30;
}

/* The whole page hears the keys, so a ring round the typewriter would say nothing. */
.stage:focus-visible { outline: none }

/* A marble top with a chrome edge, and then the counter's front. */
.counter {
  margin-top: calc(-34 * var(--u));
  padding: calc(55 * var(--u) + 2px) 16px 2px;
  background:
    linear-gradient(#f3e7d6, #fffaf0 calc(44 * var(--u)), #8c999d 0, #f2f6f7 calc(49 * var(--u)), #8c999d calc(55 * var(--u)), transparent 0),
    repeating-linear-gradient(90deg, var(--deep-cherry) 0 70px, #7c1a2c 70px 72px) center;
}

.remarks {
  --size: max(15px, 17 * var(--u));
  align-content: center;
  min-height: calc(2.4 * var(--size));
  margin: 0;
  color: var(--paper);
  font-size: var(--size);
  line-height: 1.2;
  text-align: center;
}

.remarks.longest { font-size: calc(0.85 * var(--size)) }
.remarks strong { color: #ffe9a8 }

@media (max-width: 1120px) {
  .tools .words { display: none }
  .week { gap: 2px }
  .week :global([role="tab"]) { min-width: 0; padding-inline: 3px }
}

/* A narrow window draws the spouts and the carriage smaller than the keys, so that the glasses are
   in view all along the line. The boards go below. */
@media (max-width: 860px) {
  header { gap: 4px 8px; padding: 4px 10px 2px; margin-bottom: 14px }
  h1 { font-size: 17px; line-height: 1.05 }
  h1 span { display: block; font-size: 16px }
  .week { order: 1; width: 100% }
  .week :global([role="tab"]) { flex: auto; padding-inline: 0 }
  .tool { min-height: 36px }

  main {
    --u: min(100cqw / 730, 0.8px);
    --key-size: 90;

    /* The drawing is as wide as the window, and is stretched to this many times its own height. */
    --stretch: 1.25;
    --scene-u: calc(100cqw / 1400 * var(--stretch));
  }

  .lesson { position: relative; grid-template-columns: 1fr auto; row-gap: 0; width: 100%; padding: 2px 12px 0 }
  .lesson h2 { font-size: 19px }
  .lesson small { display: inline }
  .special { column-gap: 8px }
  .special h2 { font-size: 17px }
  .special small { display: block; line-height: 1 }
  .lesson button { min-height: 32px }

  /* The heading's row is full, but there's room beside the bottles. */
  .lesson .show-me { position: absolute; z-index: 3; top: calc(100% + 4px); right: 4px; flex-direction: column; gap: 0; width: 17cqw; min-width: 0; height: 44px; padding: 0 2px; font-size: 12px; line-height: 1.15; white-space: normal }

  .lesson p { font-size: 13.5px; line-height: 1.2 }
  .message { order: 1; grid-column: span 2 }

  .stage { left: 50%; justify-self: start; translate: -50% }
  .body { margin-top: calc(-34 * var(--scene-u)) }
  .counter { margin-top: calc(-44 * var(--u)); padding-inline: 8px }
  .remarks { --size: 14px; min-height: 68px }
  .remarks.long { font-size: 12px; line-height: 1.12 }
  .remarks.longest { font-size: 10px; line-height: 1.12 }

  .boards { grid-area: auto; grid-template-columns: repeat(2, minmax(0, 1fr)); gap: 8px; width: 100%; padding: 0 8px 12px; background: var(--deep-cherry) }
  .corner { position: static; width: auto; height: auto; font-size: 13px }
  .top { grid-column: span 2; font-size: 15px }
}
