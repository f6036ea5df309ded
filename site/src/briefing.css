.briefing { display: flex; justify-content: space-between; align-items: center; gap: 16px }
h2 { font-size: 1.3rem }

.tally { display: flex; flex: none; text-align: right }
.tally > div { min-width: 5em }
.tally > :first-child { min-width: 7em }
dt { color: var(--faint-ink); font-size: 0.8rem }
dd { font-size: 1.5rem; font-weight: 700; line-height: 1.1 }
small { color: var(--faint-ink); font-size: 0.9rem; font-weight: 400 }
.luck dd { color: var(--luck) }

@media (max-width: 700px) {
  .briefing { display: grid; grid-template-columns: 1fr auto; gap: 0 8px }
  .briefing > div { display: contents }
  h2 { font-size: 1.15rem }
  p { grid-area: 2 / 1 / 3 / 3; font-size: 0.85rem; line-height: 1.35 }
  dt { font-size: 0.7rem; line-height: 1 }
  dd { font-size: 1.15rem }
  .tally > div { min-width: 3.6em }
}
