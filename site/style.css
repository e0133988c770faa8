@import "stet/look";

@palette { color: #f0b445; gray: cool }

:root {
  --font-heading: "Iowan Old Style", "Palatino Linotype", Palatino, Georgia, "Liberation Serif", serif;
  --cast-shadow: 0 10px 24px rgb(0 0 0 / 0.45);
}

body {
  min-height: 100dvh;
  background: radial-gradient(ellipse 90rem 45rem at 50% 0, #25335c, transparent) no-repeat #11162b;
}

canvas { display: block; width: 100%; height: auto }

.workshop {
  display: grid;
  grid-template-columns: minmax(0, 1fr) minmax(0, 1fr) 17rem;
  gap: 0.75rem 1.5rem;
  /* On a low screen the pictures shrink, so that their tools stay in view. */
  max-width: clamp(70rem, 200dvh - 12rem, 104rem);
  margin: 0 auto;
  padding: 1rem 1.5rem;
  background: none;
}

.workshop > header { grid-column: 1 / -1; display: flex; align-items: center; gap: 0.25rem }
.workshop > section { display: flex; flex-direction: column; gap: 0.75rem }

h1 { display: flex; align-items: center; gap: 0.75rem; margin: 0 auto 0 0; color: #fbe7b8; font-size: 1.75rem; font-weight: 500 }

/* This is the full moon. */
h1::before {
  content: "";
  flex: none;
  width: 1em;
  height: 1em;
  border-radius: 50%;
  background: radial-gradient(circle at 35% 35%, #fff9e3, #f3cf7a);
  box-shadow: 0 0 22px 3px rgb(250 220 140 / 0.5);
}

h2 { display: flex; align-items: baseline; gap: 0.5rem; margin: 0; font: 500 1.3rem var(--font-heading) }
h2 small { color: #b4bdd6; font: 0.875rem var(--font-sans); letter-spacing: 0 }
.seal { flex: none; width: 1.5rem; border-radius: 4px; background: #b8352b; color: white; font-size: 1rem; line-height: 1.5rem; text-align: center }
