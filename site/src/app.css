header {
  display: flex;
  flex-wrap: wrap;
  align-items: center;
  gap: 0 28px;
  min-height: 52px;
  padding: 0 20px;
  border-bottom: 1px solid var(--border);
  background: var(--card);
}

h1 { display: flex; align-items: center; gap: 9px; margin: 0; font-size: 1.05rem }
h1 :global(svg) { width: 28px; height: 28px; padding: 5px; border-radius: 8px; background: var(--primary); color: var(--primary-foreground) }

main { max-width: 1720px; margin: auto; padding: 16px 20px 32px }
.history { display: flex; margin-left: auto }

header :global([role=tablist]) { align-self: stretch; border: 0; box-shadow: none }
header :global([role=tab]) { height: auto; min-height: 44px }
.count { min-width: 18px; padding: 0 5px; border-radius: 9px; background: #dc2626; color: white; font-size: 0.72rem; line-height: 18px }

@media screen and (max-width: 860px) {
  header { gap: 0; padding: 8px 12px 0 }
  header :global([role=tablist]) { order: 1; justify-content: space-between; gap: 0; width: 100% }
  header :global([role=tab] svg) { display: none }
  main { padding-inline: 12px }
}

@media print { main { padding: 0; overflow-x: clip } }
