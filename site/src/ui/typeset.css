form { display: flex; flex: 0 1 18rem; flex-direction: row; gap: 0.4rem; margin: 0 }
input { flex: 1; width: 0 }
