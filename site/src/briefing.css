.briefing { display: flex; justify-content: space-between; align-items: center; gap: 16px }
h2 { font-size: 1.3rem }

.tally { display: flex; flex: none; text-align: right }
.tally > div { min-width: 5em }
.tally > :first-child { min-width: 7em }
dt { color: var(--faint-ink); font-size: 0.8rem }
dd { font-size: 1.5rem; font-weight: 700; line-height: 1.1 }
small { color: var(--faint-ink); font-size: 0.9rem; font-weight: 400 }
.luck dd { color: var(--luck) }
