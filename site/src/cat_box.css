svg {
  display: block;
  width: 100%;
  overflow: visible;
  stroke-linecap: round;
  stroke-linejoin: round;
}

.ginger { --fur: #f3a04b; --stripe: #cf7227; --bib: #ffe6c4; --eye: #d9f08a }
.smoke { --fur: #9aa2bb; --stripe: #6b7391; --bib: #e6e9f5; --eye: #ffd66b }
.cream { --fur: #f6e7cf; --stripe: #d2b189; --bib: #fffaf2; --eye: #8fd8ff }

.cardboard { fill: #b98a58 }
.inside { fill: #1b142e }
.flap { fill: #d5a771 }
.flap.left { transform-origin: 16px 55px; --lift: -48deg }
.flap.right { transform-origin: 224px 55px; --lift: 48deg }
.beam { fill: #fff3c9; opacity: 0 }

.fur { fill: var(--fur) }
.ears { stroke: var(--fur); stroke-width: 5 }
.tail { fill: none; stroke: var(--stripe); stroke-width: 13 }
.stripe { fill: none; stroke: var(--stripe); stroke-width: 4 }
.bib { fill: var(--bib) }
.pink { fill: #f08f9b }
.eye { fill: var(--eye) }
.pupil { fill: #241a33 }
.feature { fill: none; stroke: #241a33; stroke-width: 2.2 }
.whisker { stroke: #fff; stroke-width: 1.2; opacity: 0.75 }
.snore { fill: none; stroke: var(--asleep); stroke-width: 2.5 }

@media (prefers-reduced-motion: no-preference) {
  .peeked .flap { animation: lift 450ms ease-in }
  .peeked .beam { animation: shine 450ms ease-in }

  .breathing {
    transform-origin: 130px 223px;
    animation: breathe 1.8s ease-in-out infinite alternate;
  }

  .swishing { transform-origin: 148px 215px; animation: swish 1.1s ease-in-out infinite alternate }
  .snore { animation: drift 1.8s ease-in-out infinite alternate }
  .snore.later { animation-delay: -0.9s }
}

@keyframes lift { from { transform: rotate(var(--lift)) } }
@keyframes shine { from { opacity: 0.4 } }
@keyframes breathe { to { transform: scaleY(1.05) } }
@keyframes swish { to { transform: rotate(-12deg) } }
@keyframes drift { to { transform: translate(2px, -6px) } }
