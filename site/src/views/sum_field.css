label { width: 8.5rem }
