.standing { display: flex; flex-wrap: wrap; align-items: center; gap: 8px 16px }
.standing p { flex: 1 1 16rem; margin: 0 }

/* Five years of open months would otherwise fill a phone's screen. */
.months { display: flex; flex-wrap: wrap; align-items: center; gap: 6px; max-height: 7.5rem; overflow-y: auto }
