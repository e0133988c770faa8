/* The picture is as large as it can be, with room left for the controls below it. */
.serving {
  display: block;
  width: min(100vw - 1rem, max(20rem, (100dvh - 9rem) * 4 / 3), 75rem);
  max-width: none;
  max-height: calc(100dvh - 1rem);
  margin: auto;
  padding: 0;
}

canvas { margin: 0 }
.controls { display: flex; flex-wrap: wrap; align-items: center; justify-content: end; gap: 0.5rem; margin: 0; padding: 0.75rem 1rem }
p { margin: 0; padding: 0 1rem 0.75rem }
