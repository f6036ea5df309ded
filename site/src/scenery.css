.scenery { flex: none; width: 150px }

.skylight {
  align-self: center;
  margin-bottom: 40px;
  overflow: hidden;
  border: 6px solid #5a5294;
  border-radius: 75px 75px 4px 4px;
  opacity: 0.85;
}

.skylight svg { display: block; width: 100% }
.bars { stroke: #5a5294; stroke-width: 5 }

.bowl { margin-bottom: 12px }
.food { opacity: 0; transition: opacity 300ms }
.served { opacity: 1 }
.steam { fill: none; stroke: var(--faint-ink); stroke-width: 3; stroke-linecap: round }

@media (max-width: 960px) {
  .scenery { display: none }
}
