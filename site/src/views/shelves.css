.easel { display: grid; grid-template-columns: minmax(0, 1fr); gap: 10px }
.workspace { display: grid; grid-template-columns: minmax(0, 1fr) 316px; align-items: start; gap: 16px }

aside { border: 1px solid var(--border); border-radius: 12px; background: var(--card); font-size: 0.83rem; outline: 0 }
aside :global(section) { padding: 12px 14px }
aside :global(section + section) { border-top: 1px solid var(--border) }
aside :global(h2) { display: flex; align-items: center; gap: 8px; margin: 0; font-size: 0.95rem }
aside .example { padding-block: 8px; font-size: 0.75rem }

@media (max-width: 1000px), print { .workspace { grid-template-columns: minmax(0, 1fr) } }
