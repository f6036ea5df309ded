.timeline {
  --label-height: 18px;
  padding: 6px 30px 10px 76px;
  border-radius: 18px;
  background: var(--panel);
}

.lanes-1 { --lane-height: 116px }
.lanes-2 { --lane-height: 60px }
.lanes-3 { --lane-height: 44px }

.hours, .lanes, .lane { position: relative }

/* The clock runs in a row of its own, under the hours. */
.hours { height: 2.9em; font-size: 0.8rem; line-height: 1.4 }
.hours > * { position: absolute; padding: 0 7px; transform: translateX(-50%) }
.hour { top: 0; color: var(--faint-ink) }

time {
  bottom: 0;
  border-radius: 99px;
  background: var(--ink);
  color: var(--night);
  font-weight: 700;
}

.lanes { display: grid; gap: 3px }

.lane {
  height: var(--lane-height);
  margin-top: var(--label-height);
  border-radius: 6px;
  background: var(--night);
}

.owner {
  position: absolute;
  top: 50%;
  right: 100%;
  padding-right: 12px;
  transform: translateY(-50%);
  font-weight: 600;
}

/* An appointment glows along the edge where it wants the wave, and is labeled above the lane. */
.booking {
  position: absolute;
  inset-block: 0;
  color: var(--tone);
  container-type: inline-size;
}

.booking.awake { border-top: 3px solid; --away: bottom }
.booking.asleep { border-bottom: 3px solid; --away: top }

.booking {
  background: linear-gradient(to var(--away), color-mix(in srgb, var(--tone) 45%, transparent), color-mix(in srgb, var(--tone) 10%, transparent));
}

.booking p {
  position: absolute;
  z-index: 1;
  bottom: 100%;
  left: 50%;
  display: flex;
  align-items: center;
  gap: 4px;
  height: var(--label-height);
  font-size: 0.8rem;
  white-space: nowrap;
  padding: 0 3px;
  border-radius: 99px;
  background: var(--panel);
  transform: translateX(-50%);
}

.booking.awake p { margin-bottom: 3px }

.booking b { color: var(--ink) }

@container (max-width: 112px) {
  .booking p:has(b) .activity { position: absolute; opacity: 0 }
}

@container (max-width: 76px) {
  .activity { position: absolute; opacity: 0 }
}

@container (max-width: 44px) {
  .booking p:has(b) > :global(svg) { display: none }
}

.plot { position: absolute; inset: 7px 0 }
.plot svg { display: block; width: 100%; height: 100%; overflow: visible }

polyline {
  fill: none;
  stroke: var(--ink);
  stroke-linejoin: round;
  vector-effect: non-scaling-stroke;
}

.history { stroke-width: 2.5 }
.forecast { stroke-width: 1.5; stroke-dasharray: 4 5; opacity: 0.65 }

.tip {
  position: absolute;
  z-index: 2;
  width: 11px;
  height: 11px;
  border-radius: 50%;
  background: white;
  box-shadow: 0 0 10px white;
  transform: translate(-50%, -50%);
}

.now, .peek-mark { position: absolute; inset-block: 0; border-left: 1px solid }
.now { border-color: var(--ink) }
.peek-mark { border-color: #ffffff2b }

/* Its edge is a shadow, which shows even when the stretch is empty. */
.costly {
  position: absolute;
  inset-block: 0;
  min-width: 1px;
  border-radius: 2px;
  background: color-mix(in srgb, var(--cost) 9%, transparent);
  box-shadow: 0 0 0 2px var(--cost);
}

.legend, .rates {
  display: flex;
  flex-wrap: wrap;
  gap: 2px 20px;
  margin-top: 8px;
  color: var(--faint-ink);
  font-size: 0.8rem;
}

.rates { margin-top: 2px }
.rates b { color: var(--ink) }

.so-far::before, .ahead::before, .costly-key::before {
  content: "";
  display: inline-block;
  width: 22px;
  margin-right: 6px;
  vertical-align: middle;
}

.so-far::before { border-top: 2.5px solid var(--ink) }
.ahead::before { border-top: 1.5px dashed }
.costly-key::before { height: 10px; border: 2px solid var(--cost); border-radius: 2px }
.aim { margin-left: auto }

@media (max-width: 700px) {
  .timeline { --label-height: 14px; padding: 4px 22px 6px 22px }
  .lanes-1 { --lane-height: 96px }
  .lanes-2 { --lane-height: 46px }
  .lanes-3 { --lane-height: 36px }
  .lanes { gap: 1px }
  .hours { font-size: 0.7rem }
  .hour:nth-child(even), .aim { display: none }

  .owner {
    right: calc(100% + 3px);
    padding: 0;
    font-size: 0.65rem;
    writing-mode: vertical-rl;
    transform: translateY(-50%) rotate(180deg);
  }

  .booking p { font-size: 0.7rem }
  .legend, .rates { margin-top: 4px; font-size: 0.7rem }
}

/* Forced colors leave a stroke as it was, and take away backgrounds and shadows. */
@media (forced-colors: active) {
  polyline { stroke: CanvasText }
  .forecast { opacity: 1 }
  .tip { background: CanvasText }
  .costly { outline: 2px solid }
}
