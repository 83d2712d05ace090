section { outline: 0 }
.card { display: grid; grid-template-columns: minmax(0, 1fr); gap: 10px; padding: 14px 16px }
.title { display: flex; align-items: center; gap: 12px }
.title h3 { flex: none; margin: 0 }
.title :global(input) { flex: 1; min-width: 0 }

.headrooms { display: flex; flex-wrap: wrap; align-items: last baseline; gap: 6px }
.headrooms > span { margin-right: 6px }
.headrooms label { gap: 2px; width: 2.9rem; font-size: 0.75rem; text-align: center }
.headrooms :global(input) { min-width: 0; padding-inline: 4px; text-align: center }
