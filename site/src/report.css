.report {
  display: grid;
  grid-template-columns: 2fr 3fr;
  gap: 16px 48px;
  align-items: center;
  min-height: var(--stage-height);
  padding: 20px 40px;
  border-radius: 18px;
  outline: none;
  background: radial-gradient(ellipse at 50% 0, #3a316d, #262150 75%);
}

/* A press that was meant for a cat's box goes past the buttons, to the report itself. */
.new > * { pointer-events: none }

.summary { display: grid; gap: 12px; justify-items: start }
.summary > :global(.stars) { font-size: 40px }
h2 { font-size: 1.9rem; line-height: 1.15 }

dl { display: grid; grid-template-columns: repeat(3, 1fr); text-align: center }
dl > div { position: relative; display: flex; flex-direction: column-reverse }
dd { font-size: 3.2rem; font-weight: 700; line-height: 1.1 }
dt { color: inherit }
.earned { color: var(--earned) }
.luck { color: var(--luck) }

.score dd::before {
  content: "=";
  position: absolute;
  left: 0;
  transform: translateX(-50%);
  color: var(--faint-ink);
  font-weight: 400;
}

.costliest {
  grid-column: 1 / -1;
  display: flex;
  flex-wrap: wrap;
  justify-content: center;
  align-items: center;
  gap: 8px 16px;
  padding: 10px 16px;
  border: 1px solid var(--line);
  border-radius: var(--radius);
  text-align: center;
}

.named { border-color: var(--cost) }
.named b { color: var(--cost); white-space: nowrap }

.ruler { position: relative; margin-top: 20px; padding: 44px 0 38px; font-size: 0.8rem }

.track {
  position: relative;
  height: 30px;
  border-radius: 6px;
  overflow: hidden;
  background: var(--night);
}

.track > div { position: absolute; inset-block: 0 }
.earned-bar { background: var(--earned) }
.track > .luck-bar { inset-block: 8px; background: var(--luck) }

.track > .lost {
  background: repeating-linear-gradient(135deg, var(--luck) 0 4px, var(--night) 4px 7px);
}

.benchmark { position: absolute; z-index: 1; bottom: 38px; padding: 0 6px; white-space: nowrap }
.idle { top: 22px; border-left: 1px solid }
.past-half { border-left: 0; border-right: 1px solid; transform: translateX(-100%) }
.erwin { top: 2px; border-right: 1px solid }

.star-mark {
  position: absolute;
  bottom: 0;
  display: grid;
  transform: translateX(-50%);
  color: var(--faint-ink);
  line-height: 1.3;
  text-align: center;
}

.reached { color: var(--earned) }

@media (prefers-reduced-motion: no-preference) {
  .earned-bar { animation: fill 700ms ease-out }
  .luck-bar { animation: appear 400ms 700ms backwards }
}

@keyframes fill { from { width: 0 } }
@keyframes appear { from { opacity: 0 } }

@media (max-width: 960px) {
  .report { grid-template-columns: minmax(0, 1fr); padding: 18px }
  .summary { justify-items: center; text-align: center }
  .row { justify-content: center }
  h2 { font-size: 1.5rem }
  dd { font-size: 2.3rem }
}
