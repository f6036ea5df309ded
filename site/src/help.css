.help { width: min(860px, 100vw - 24px); max-width: none }
h2 { font-size: 1.6rem; outline: none }
h3 { margin: 14px 0 4px; color: var(--awake); font-size: 1.1rem }
p { line-height: 1.55 }
p + p { margin-top: 6px }

.parts {
  display: grid;
  grid-template-columns: repeat(auto-fit, minmax(250px, 1fr));
  gap: 0 32px;
  margin-bottom: 16px;
}

.parts :global(.shortcuts) { margin-top: 16px }
