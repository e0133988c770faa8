.tools { container-type: inline-size; display: flex; flex-wrap: wrap; align-items: center; gap: 0.5rem }
.tools button { padding-inline: 0.55rem }
.width { display: flex; flex: 1 1 8rem; align-items: center; gap: 0.4rem }
input { flex: 1; width: 0 }

@container (max-width: 27rem) {
  .segmented { margin-right: auto }
  .width { flex-basis: 100%; order: 1 }
}
