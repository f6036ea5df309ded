svg { display: block; width: 100%; overflow: visible }

.half { fill: color-mix(in srgb, var(--tone) 13%, var(--night)) }
.rim { fill: none; stroke: #6d67a6; stroke-width: 2 }
.notch { stroke: #6d67a6 }
.pole { fill: var(--tone) }

.emblem {
  fill: var(--tone);
  stroke: var(--tone);
  stroke-width: 2;
  stroke-linecap: round;
  opacity: 0.45;
}

.gauge { fill: var(--night); stroke: #6d67a6 }
.level { fill: var(--awake) }
.height { stroke: var(--ink); stroke-dasharray: 2 4; stroke-linecap: round; opacity: 0.7 }

/* The arrow has no transition, since it has to show the state of this very frame. */
.arrow {
  fill: color-mix(in oklab, var(--awake) var(--awake-share), var(--asleep));
  stroke: var(--night);
  stroke-width: 1.5;
  stroke-linejoin: round;
}

.ripple {
  fill: none;
  stroke: var(--tone);
  stroke-width: 3;
  opacity: 0;
  animation: ripple 500ms ease-out;
}

@keyframes ripple {
  from { opacity: 1 }
  to { r: 30px }
}

@media (prefers-reduced-motion: reduce) {
  .ripple { animation: none }
}
