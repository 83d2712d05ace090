.setup { align-items: start; gap: 36px 48px }
.setup > div { gap: 36px }

@media (min-width: 861px) { .setup { grid-template-columns: minmax(0, 3fr) minmax(0, 2fr) } }
