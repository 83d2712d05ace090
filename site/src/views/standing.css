.standing { display: flex; flex-wrap: wrap; align-items: center; gap: 8px 16px }
.standing p { flex: 1 1 16rem; margin: 0 }
