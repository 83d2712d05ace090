.alert { display: flex; flex-wrap: wrap; align-items: center; gap: 8px; margin-bottom: 16px }
.alert p { flex: 1 1 16rem; margin: 0 }
