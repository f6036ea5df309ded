/* The controls stay in reach in a window that is too short for the whole page. If their height
   changes, so must the stage's scroll margins in stage.css. */
.controls {
  position: sticky;
  z-index: 3;
  bottom: 0;
  margin: -8px 0;
  padding: 8px 0;
  background: var(--night);
  display: grid;
  grid-template-columns: 1fr auto 1fr;
  gap: 10px 20px;
  align-items: center;
}

.big {
  width: 260px;
  height: 54px;
  border-radius: 99px;
  font-size: 1.2rem;
  font-weight: 700;
  touch-action: none;
  user-select: none;
}

.big[aria-disabled="true"] { opacity: 0.4; cursor: not-allowed }

.allowance p { font-weight: 600 }
.pips { display: flex; flex-wrap: wrap; gap: 4px 9px; margin: 4px 3px 0 }

/* Each peek is a small eye, which shuts once it's spent. */
.pips span {
  width: 13px;
  height: 13px;
  border-radius: 80% 0;
  background: radial-gradient(circle, var(--night) 2.5px, var(--ink) 3px);
  transform: rotate(45deg);
  transition: transform 150ms;
}

.pips .spent { background: var(--line); transform: scaleY(0.3) rotate(45deg) }

.pace { display: flex; justify-content: end; align-items: center; gap: 8px }
.skip { touch-action: manipulation }
.pause { width: 106px }
.watch { width: 146px }
.big:not(.primary) { font-size: 1rem }

@media (max-width: 1100px) {
  .pace { gap: 4px }
  .pace button { gap: 4px; padding-inline: 6px; font-size: 0.85rem }
  .pause { width: 88px }
  .watch { width: 124px }
}

@media (max-width: 960px) {
  .controls { grid-template-columns: minmax(0, 1fr) auto; gap: 8px }
  .big { grid-area: 2 / 1 / 3 / 3; width: 100%; height: 48px }
  .pips { column-gap: 8px }
}

@media (max-width: 700px) {
  .controls { gap: 4px 8px }
  .big { grid-area: 3 / 1 / 4 / 3 }
  .allowance { display: contents }
  .allowance p { white-space: nowrap }

  /* The eyes have a row to themselves, which holds the largest allowance. */
  .pips { grid-area: 2 / 1 / 3 / 3; gap: 2px 2.25vw; margin: 0 2px 2px }
}

/* The count and the eyes are smaller on a phone, whether it's upright or sideways. */
@media (max-width: 700px), (min-width: 560px) and (max-width: 1100px) and (max-height: 520px) {
  .allowance p { font-size: 0.85rem }
  .pips span { width: 9px; height: 9px }
  .pips span:not(.spent) { background: radial-gradient(circle, var(--night) 1.5px, var(--ink) 2px) }
}

/* The small buttons need the whole of their row here, so the count goes beside the big one. */
@media (max-width: 440px) {
  .controls { grid-template-columns: 5.6rem minmax(0, 1fr) }
  .pace { grid-area: 1 / 1 / 2 / 3 }
  .segmented { margin-right: auto }
  .allowance p { grid-area: 3 / 1 }
  .big { grid-area: 3 / 2 }
  .big:not(.primary) { padding-inline: 8px; font-size: 0.85rem }
}

/* On a phone held sideways, one row leaves the height to the cats. */
@media (min-width: 560px) and (max-width: 1100px) and (max-height: 520px) {
  .controls { grid-template-columns: minmax(5.6rem, 1fr) minmax(0, 1.2fr) auto; gap: 10px }
  .allowance { display: block }
  .pips { gap: 2px 6px; margin: 0 2px }
  .big { grid-area: auto; width: 100%; height: 48px; padding-inline: 8px; font-size: 1rem }
  .big:not(.primary) { font-size: 0.85rem; line-height: 1.15; white-space: normal }
}

/* Forced colors would take away the backgrounds that the eyes are drawn with. */
@media (forced-colors: active) {
  .pips { forced-color-adjust: none; --ink: CanvasText; --night: Canvas; --line: GrayText }
}
