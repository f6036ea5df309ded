main {
  max-width: 1160px;
  margin: 0 auto;
  padding: 10px 20px 20px;
  font-variant-numeric: tabular-nums;
}

header { display: flex; flex-wrap: wrap; align-items: center; gap: 6px 16px; margin-bottom: 8px }
h1 { margin-right: auto }
.box-panel { display: grid; grid-template-columns: minmax(0, 1fr); gap: 12px; padding: 0 }
.tools { display: flex; gap: 4px }

@media (max-width: 700px) {
  main { padding: 6px 10px 12px }
  header { gap: 2px 4px }
  h1 { font-size: 1.35rem }
  .box-panel { gap: 8px }
}
