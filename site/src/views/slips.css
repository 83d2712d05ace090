h3 { margin: 8px 0 12px }
.slips { display: grid; grid-template-columns: repeat(auto-fill, minmax(230px, 1fr)); gap: 12px }

.slip {
  padding: 12px 14px;
  border: 1px dashed var(--input);
  border-top: 6px solid var(--tenant);
  background: var(--card);
  overflow-wrap: anywhere;
  break-inside: avoid;
}

h4, p { margin: 0 }
p { color: var(--muted-foreground); font-size: 0.8rem }
strong { display: block; margin: 6px 0; font-size: 1.5rem }
.standing { color: var(--foreground); font-weight: 700 }
.raised { margin-top: 6px; color: var(--foreground) }
ul { padding: 0; list-style: none }
li { margin: 0 }
.runs { margin: 6px 0; font-size: 0.85rem }
.codes { display: flex; flex-wrap: wrap; gap: 4px; margin: 4px 0 0 }
.codes li { padding: 0 5px; border-radius: 4px; background: var(--secondary); font-size: 0.75rem }

/* The slips get a sheet of their own, so that it can be cut up. */
@media print { section { break-before: page } }
