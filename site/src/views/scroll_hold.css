/* It hangs from one window's height down, so the page is at least as long as it has been scrolled. */
.scroll-hold { position: absolute; top: 100%; left: 0; width: 1px }

/* The racks would shift if a scrollbar came and went with the length of the checks. */
@media screen { :global(:root) { scrollbar-gutter: stable } }

/* Nor may the browser scroll them, to follow a repainted bin or to go back to where it once was. */
:global(:root:has(.scroll-hold.holding)) { overflow-anchor: none }
