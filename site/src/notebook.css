.notebook { display: grid; grid-template-columns: minmax(0, 1fr); gap: 8px; margin-top: 10px }
.notebook :global(td) { white-space: normal }
.peeks :global(:is(th, td):nth-child(-n + 2)) { width: 5em }

/* A press that was meant for the Peek button goes past the buttons that have taken its place. */
.new :global(button) { pointer-events: none }

h2 { font-size: 1.3rem }
.notebook :global(h3) { margin-top: 8px; font-size: 1.1rem }
.luck { color: var(--luck) }

/* On a phone, each cat has one line. */
@media (max-width: 700px) {
  .peeks :global(:is(th, td):nth-child(n)) { width: auto; min-width: 0; padding-inline: 4px; font-size: 0.8rem }
  .peeks :global(th:not([aria-sort]) svg) { display: none }
  .finding { display: block; white-space: nowrap }
}
