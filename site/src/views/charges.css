.controls { display: flex; flex-wrap: wrap; align-items: end; gap: 8px }
.controls label { width: 8.5rem }
