ul { margin: 6px 0 0; padding: 0; list-style: none }
p { margin: 6px 0 0 }

li { margin-inline: -8px; padding: 4px 8px; border-radius: 6px; line-height: 1.3; overflow-wrap: anywhere; break-inside: avoid }
@media screen { li:hover { background: var(--secondary) } }
li :global(strong) { display: block; font-weight: 600 }
li :global(small) { display: block; color: var(--muted-foreground); font-size: 0.75rem }

/* A long list scrolls, so that the proposed moves stay in sight. */
@media screen { ul { max-height: 190px; margin-inline: -8px; padding-inline: 8px; overflow: hidden auto } }
