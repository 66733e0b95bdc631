.page {
  container-type: inline-size;
  display: grid;
  grid-template-rows: auto 1fr;
  min-height: 100dvh;
  overflow-x: clip;
  background: repeating-linear-gradient(90deg, var(--mint) 0 36px, #d9efe3 36px 72px) center;
  color: var(--ink);
}

main {
  /* One of the machine's SVG units. The machine and two lines of remarks fit the window, unless
     that's very short. In a short one, the remarks and the bottom row of keys stop shrinking. */
  --u-by-height: min((100dvh - 126px) / 744, (100dvh - 195px) / 663);
  --u: min(100cqw / 1400, max(var(--u-by-height), 0.64px), 1.5px);
  --key-size: 76;

  /* The carriage waits for the pour before it steps, and the tickets move with it. */
  --carriage-step: translate 110ms 110ms ease-out;
  --carriage-return: translate 1500ms cubic-bezier(0.45, 0, 0.4, 1);

  display: grid;
}

.shop { display: grid; grid-template: auto auto 1fr / minmax(0, 1fr); margin: 0; padding: 0 }

.corner { position: absolute; pointer-events: auto; width: calc(272 * var(--u)); font-size: calc(16.5 * var(--u)) }
.top { top: calc(14 * var(--u)); height: calc(168 * var(--u)) }
.bottom { bottom: calc(8 * var(--u)); height: calc(152 * var(--u)) }
.left { left: calc(22 * var(--u)) }
.right { right: calc(22 * var(--u)) }

/* The boards hang in the stage's corners. */
.stage, .boards { position: relative; display: grid; grid-area: 2 / 1; justify-self: center; width: calc(1400 * var(--u)) }
.boards { pointer-events: none }
.scene { position: relative; z-index: 1; pointer-events: none }

.body {
  justify-self: center;
  width: calc(790 * var(--u));
  margin-top: calc(-34 * var(--u));
  padding-bottom: calc(20 * var(--u));
  border-radius: calc(30 * var(--u)) calc(30 * var(--u)) calc(14 * var(--u)) calc(14 * var(--u));
  background: linear-gradient(#2f837c, var(--teal) 45%, #174a47);
  box-shadow: inset 0 calc(-7 * var(--u)) 0 #0f3432, inset calc(8 * var(--u)) 0 calc(10 * var(--u)) #ffffff30;
}

/* The whole page hears the keys, so a ring round the typewriter would say nothing. */
.stage:focus-visible { outline: none }

/* A marble top with a chrome edge, and then the counter's front. */
.counter {
  margin-top: calc(-34 * var(--u));
  padding: calc(55 * var(--u) + 2px) 16px 2px;
  background:
    linear-gradient(#f3e7d6, #fffaf0 calc(44 * var(--u)), #8c999d 0, #f2f6f7 calc(49 * var(--u)), #8c999d calc(55 * var(--u)), transparent 0),
    repeating-linear-gradient(90deg, var(--deep-cherry) 0 70px, #7c1a2c 70px 72px) center;
}

/* A narrow window draws the spouts and the carriage smaller than the keys, so that the glasses are
   in view all along the line. The boards go below. */
@media (max-width: 860px) {
  main {
    --u: min(100cqw / 730, 0.8px);
    --key-size: 90;

    /* The drawing is as wide as the window, and is stretched to this many times its own height. */
    --stretch: 1.25;
    --scene-u: calc(100cqw / 1400 * var(--stretch));
  }

  .stage { left: 50%; justify-self: start; translate: -50% }
  .body { margin-top: calc(-34 * var(--scene-u)) }
  .counter { margin-top: calc(-44 * var(--u)); padding-inline: 8px }

  .boards { grid-area: auto; grid-template-columns: repeat(2, minmax(0, 1fr)); gap: 8px; width: 100%; padding: 0 8px 12px; background: var(--deep-cherry) }
  .corner { position: static; width: auto; height: auto; font-size: 13px }
  .top { grid-column: span 2; font-size: 15px }
}
