.report {
  display: grid;
  grid-template-columns: 2fr 3fr;
  gap: 16px 48px;
  align-items: center;
  min-height: var(--stage-height);
  padding: 20px 40px;
  border-radius: 18px;
  outline: none;
  background: radial-gradient(ellipse at 50% 0, #3a316d, #262150 75%);
}

/* A press that was meant for a cat's box goes past the buttons, to the report itself. */
.new > * { pointer-events: none }

.summary { display: grid; gap: 12px; justify-items: start }
.summary > :global(.stars) { font-size: 40px }
h2 { font-size: 1.9rem; line-height: 1.15 }

dl { display: grid; grid-template-columns: 1fr 1fr auto 1fr; column-gap: 8px; text-align: center }
dl > div { display: flex; flex-direction: column-reverse; justify-content: start }
dd, dl::after { font-size: 3.2rem; font-weight: 700; line-height: 1.1 }
dt { color: inherit }
.earned { color: var(--earned) }
.luck { color: var(--luck) }

dl::after { content: "="; grid-area: 1 / 3; color: var(--faint-ink); font-weight: 400 }

.costliest {
  grid-column: 1 / -1;
  display: flex;
  flex-wrap: wrap;
  justify-content: center;
  align-items: center;
  gap: 8px 16px;
  padding: 10px 16px;
  border: 1px solid var(--line);
  border-radius: var(--radius);
  text-align: center;
}

.named { border-color: var(--cost) }
.named b { color: var(--cost); white-space: nowrap }

.ruler { display: grid; grid-template-columns: minmax(0, 1fr); margin-top: 18px; font-size: 0.8rem }

.track {
  position: relative;
  grid-area: 3 / 1;
  height: 30px;
  margin-top: 8px;
  border-radius: 6px;
  overflow: hidden;
  background: var(--night);
}

.track > div { position: absolute; inset-block: 0 }
.earned-bar { background: var(--earned) }
.track > .luck-bar { inset-block: 8px; background: var(--luck) }

.track > .lost {
  background: repeating-linear-gradient(135deg, var(--luck) 0 4px, var(--night) 4px 7px);
}

/* Each benchmark has a row, and both keep to the left of Erwin's line, which runs down past them. */
.benchmark { display: flex }
.benchmark::before { content: ""; flex: 1 }
.benchmark::after { content: ""; flex: 0 0 calc(100% - var(--erwin) + 8px) }
.erwin { grid-area: 1 / 1 }
.idle { grid-area: 2 / 1; color: var(--faint-ink) }
.idle::before { max-width: calc(var(--idle) - 4.4em) }

.idle-line, .erwin-line { z-index: 1; border-left: 1px solid }
.idle-line { grid-area: 3 / 1; margin: 1px 0 0 var(--idle); color: var(--faint-ink) }
.erwin-line { grid-area: 1 / 1 / 4; margin-left: var(--erwin) }

/* A star stands under its notch if there's room, and otherwise just far enough from the middle one. */
.star-marks {
  --room: 2.6em;
  --middle: clamp(1.5 * var(--room), var(--second), 100% - 1.5 * var(--room));
  position: relative;
  height: 3.1em;
}

.notch { position: absolute; top: 0; height: 4px; border-left: 1px solid var(--faint-ink) }

.star-mark {
  position: absolute;
  bottom: 0;
  left: var(--middle);
  display: grid;
  transform: translateX(-50%);
  color: var(--faint-ink);
  line-height: 1.3;
  text-align: center;
}

.star-mark:first-of-type { left: clamp(var(--room) / 2, var(--own), var(--middle) - var(--room)) }
.star-mark:last-of-type { left: clamp(var(--middle) + var(--room), var(--own), 100% - var(--room) / 2) }
.reached { color: var(--earned) }

@media (prefers-reduced-motion: no-preference) {
  .earned-bar { animation: fill 700ms ease-out }
  .luck-bar { animation: appear 400ms 700ms backwards }
}

@keyframes fill { from { width: 0 } }
@keyframes appear { from { opacity: 0 } }

@media (max-width: 960px) {
  .report { grid-template-columns: minmax(0, 1fr); padding: 18px }
  .summary { justify-items: center; text-align: center }
  .row { justify-content: center }
  h2 { font-size: 1.5rem }
  dl { grid-template-columns: auto auto min-content auto }
  dd, dl::after { font-size: min(2.3rem, 9vw) }
}

@media (forced-colors: active) {
  .track {
    forced-color-adjust: none;
    outline: 1px solid CanvasText;
    --earned: Highlight;
    --luck: CanvasText;
    --night: Canvas;
  }

  /* Only its color said that a star wasn't reached, so a hollow one takes its place. */
  .star-mark:not(.reached) { visibility: hidden }
  .star-mark:not(.reached)::before { content: "☆"; position: absolute; inset: 0; visibility: visible }
  .star-mark span { visibility: visible }
}
