/* The controls stay in reach in a window that is too short for the whole page. */
.controls {
  position: sticky;
  z-index: 3;
  bottom: 0;
  margin: -8px 0;
  padding: 8px 0;
  background: var(--night);
  display: grid;
  grid-template-columns: 1fr auto 1fr;
  gap: 10px 20px;
  align-items: center;
}

.big {
  width: 260px;
  height: 54px;
  border-radius: 99px;
  font-size: 1.2rem;
  font-weight: 700;
  touch-action: none;
  user-select: none;
}

.big[aria-disabled="true"] { opacity: 0.4; cursor: not-allowed }

.allowance p { font-weight: 600 }
.pips { display: flex; flex-wrap: wrap; gap: 4px 9px; margin: 4px 3px 0 }

/* Each peek is a small eye, which shuts once it's spent. */
.pips span {
  width: 13px;
  height: 13px;
  border-radius: 80% 0;
  background: radial-gradient(circle, var(--night) 2.5px, var(--ink) 3px);
  transform: rotate(45deg);
  transition: transform 150ms;
}

.pips .spent { background: var(--line); transform: scaleY(0.3) rotate(45deg) }

.pace { display: flex; justify-content: end; align-items: center; gap: 8px }
.pause { width: 106px }
.watch { width: 146px }
.big:not(.primary) { font-size: 1rem }

@media (max-width: 960px) {
  .controls { grid-template-columns: minmax(0, 1fr) auto; gap: 8px }
  .big { grid-area: 2 / 1 / 3 / 3; width: 100%; height: 48px }
}

@media (max-width: 700px) {
  .allowance p { font-size: 0.85rem; white-space: nowrap }
  .pips { gap: 1px 4px; margin-top: 0 }
  .pips span { width: 7px; height: 7px; background: var(--ink) }
  .pace { gap: 4px }
  .pace button { padding-inline: 8px; font-size: 0.85rem }
  .pause { width: 88px }
  .watch { width: 132px }
}
