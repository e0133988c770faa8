label { display: flex; flex: 1 1 16rem; align-items: center; gap: 0.6rem }
input { flex: 1; width: 0 }
[role="status"] { margin: 0 }
p { margin: 0; padding: 0 1rem 0.75rem }
