header {
  display: flex;
  flex-wrap: wrap;
  align-items: center;
  gap: 0 28px;
  min-height: 52px;
  padding: 0 20px;
  border-bottom: 1px solid var(--border);
  background: var(--card);
}

h1 { display: flex; align-items: center; gap: 9px; margin: 0; font-size: 1.05rem }
h1 :global(svg) { width: 28px; height: 28px; padding: 5px; border-radius: 8px; background: var(--primary); color: var(--primary-foreground) }

main { max-width: 1720px; margin: auto; padding: 16px 20px 32px }
main > .alert { margin-bottom: 16px }
.history { display: flex; margin-left: auto }
