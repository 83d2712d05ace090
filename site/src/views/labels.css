.filters select { width: auto; max-width: 100% }
.labels { display: grid; grid-template-columns: repeat(auto-fill, minmax(220px, 1fr)); gap: 12px }

.shelf-label { display: grid; grid-template-rows: auto 1fr auto; border: 1px dashed var(--input); background: var(--card); break-inside: avoid }

.band { display: flex; justify-content: space-between; align-items: center; gap: 8px; padding: 6px 10px; background: var(--accent) }
[data-tenant] .band { background: var(--tenant); color: white }
.band h3 { margin: 0; color: inherit; font-size: 0.95rem; overflow-wrap: anywhere }
.band b { white-space: nowrap }

.contents, .notes { display: flex; align-items: center; gap: 8px; margin: 0; padding-inline: 10px }
.contents { min-height: 52px; font-size: 1.1rem; font-weight: 700 }
.contents :global(svg) { width: 28px; height: 28px }

/* "Reserved" shares the first line, which leaves three for the longest list of safe foods. */
.reserved { align-content: center; min-height: 52px; margin: 0; padding-inline: 10px; font-size: 0.85rem; line-height: 16px }
.reserved small { margin-right: 2px; color: var(--muted-foreground); font-size: 0.7rem; line-height: 1 }

/* With the warning it takes four lines, in the same room. */
.reserved.warned { font-size: 0.75rem; line-height: 13px }
.safe-foods { font-weight: 700 }

.notes { justify-content: space-between; padding-bottom: 6px; font-size: 0.7rem }

@media print { .labels { grid-template-columns: repeat(3, 1fr); gap: 2mm } }
