.stars { display: inline-flex; gap: 0.05em }

svg {
  width: 1em;
  height: 1em;
  fill: var(--line);
  stroke: var(--line);
  stroke-width: 2;
  stroke-linejoin: round;
}

.won { fill: var(--earned); stroke: var(--earned) }

@media (forced-colors: active) {
  svg { fill: none; stroke: currentColor }
  .won { fill: currentColor; stroke: currentColor }
}
