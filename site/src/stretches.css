.ways-back { display: flex; flex-wrap: wrap; gap: 6px }
.stretches :global(:is(th, td):first-child) { text-align: left }

/* On a phone, a stretch has its times and cost on one line, and then its advice and its buttons. */
@media (max-width: 700px) {
  .stretches :global(:is(table, thead, tbody)) { display: block; min-width: 0 }

  .stretches :global(tr) {
    display: grid;
    grid-template-columns: 1fr auto;
    gap: 4px;
    height: auto;
    padding: 8px 0;
    border-bottom: 1px solid var(--line);
  }

  .stretches :global(:is(th, td)) { width: auto; height: auto; padding: 0; border: 0; box-shadow: none }
  .stretches :global(td:first-child) { font-weight: 600 }
  .stretches :global(td:nth-child(n + 3)) { grid-column: 1 / -1 }
  .stretches :global(:is(th:nth-child(n + 3), td:empty)) { display: none }
  .ways-back :global(button) { flex: auto; height: 38px }
}
