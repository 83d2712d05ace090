ol { margin: 6px 0 0; padding: 0; list-style: none; counter-reset: step }
ol :global(li) { position: relative; padding-left: 34px; counter-increment: step }

ol :global(li)::before {
  content: counter(step);
  position: absolute;
  left: 6px;
  min-width: 20px;
  border-radius: 10px;
  background: var(--selected);
  color: var(--primary-text);
  font-size: 0.72rem;
  font-weight: 700;
  line-height: 20px;
  text-align: center;
}

p { margin: 6px 0 10px; color: var(--muted-foreground); font-size: 0.75rem; line-height: 1.3 }
button:not(.icon) { flex: 1 }
