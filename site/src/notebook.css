.notebook { display: grid; grid-template-columns: minmax(0, 1fr); gap: 8px; margin-top: 10px }
.notebook :global(td) { white-space: normal }
.notebook :global(:is(th, td):nth-child(-n + 2)) { width: 5em }
h2 { font-size: 1.3rem }
.luck { color: var(--luck) }
