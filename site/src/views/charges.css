.controls { display: flex; flex-wrap: wrap; align-items: end; gap: 8px }
