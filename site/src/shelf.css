.shelf { gap: 4px; padding: 0; border: 0; box-shadow: none }

.shelf :global([role="tab"]) {
  display: grid;
  gap: 2px;
  justify-items: center;
  height: auto;
  margin: 0;
  padding: 5px 12px;
  border: 1px solid transparent;
  border-radius: 10px;
  box-shadow: none;
  font-size: 0.85rem;
  line-height: 1.2;
}

.shelf :global([role="tab"]:hover) { background: var(--panel) }
.shelf :global([aria-selected="true"]) { border-color: var(--faint-ink); background: var(--panel) }

@media (max-width: 960px) {
  .shelf { order: 1; width: 100%; gap: 0 }
  .shelf :global([role="tab"]) { flex: 1; min-width: 0; padding: 4px 0; font-size: 0.75rem }
}

@media (forced-colors: active) {
  .shelf :global([role="tab"][aria-selected="true"]) { background: Highlight; color: HighlightText }
}
