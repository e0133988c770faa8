@import "stet/look";

@palette { color: #f0b445; gray: cool }

:root {
  --font-heading: "Iowan Old Style", "Palatino Linotype", Palatino, Georgia, "Liberation Serif", serif;
  --cast-shadow: 0 10px 24px rgb(0 0 0 / 0.45);
}

html {
  min-height: 100dvh;
  background: radial-gradient(ellipse 90rem 45rem at 50% 0, #25335c, transparent) no-repeat #11162b;
}

body { background: none }
canvas { display: block; width: 100%; height: auto }

/* It's always night here. */
.dark {
  --card: #1e2646;
  --popover: #1e2646;
  --secondary: #263056;
  --accent: #2c3760;
  --border: #343e66;
  --muted-foreground: #b4bdd6;
}

.workshop {
  display: grid;
  grid-template-columns: minmax(0, 1fr) minmax(0, 1fr) 17rem;
  grid-template-areas: "top top top" "draw carve finish" "emblem border finish" "make make make";
  gap: 0.75rem 1.5rem;
  /* On a low screen the pictures shrink, so that their tools stay in view. */
  max-width: clamp(80rem, 200dvh - 18rem, 104rem);
  margin: 0 auto;
  padding: 1rem 1.5rem;
  background: none;
}

.workshop > header { grid-area: top; display: flex; flex-wrap: wrap; align-items: center; gap: 0.25rem; margin-bottom: 0.5rem }
.workshop > section { display: flex; flex-direction: column; gap: 0.75rem }

h1 { display: flex; align-items: center; gap: 0.75rem; margin: 0 auto 0 0; color: #fbe7b8; font-size: 1.75rem; font-weight: 500 }

/* This is the full moon. */
h1::before {
  content: "";
  flex: none;
  width: 1em;
  height: 1em;
  border-radius: 50%;
  background: radial-gradient(circle at 35% 35%, #fff9e3, #f3cf7a);
  box-shadow: 0 0 22px 3px rgb(250 220 140 / 0.5);
}

h2 { display: flex; align-items: baseline; gap: 0.5rem; margin: 0; font: 500 1.3rem var(--font-heading) }
h2 small { color: var(--muted-foreground); font: 0.875rem var(--font-sans); letter-spacing: 0 }
.seal { flex: none; width: 1.5rem; border-radius: 4px; background: #b8352b; color: white; font-size: 1rem; line-height: 1.5rem; text-align: center }

.tray { padding: 0.6rem 0.75rem 0.75rem; border: 1px solid var(--border); border-radius: 10px; background: rgb(255 255 255 / 0.04) }
output { font-variant-numeric: tabular-nums; white-space: nowrap }
button[aria-pressed="true"] { background: #f6dfa9; color: #2a1d05 }

.knock { position: sticky; bottom: 0.75rem; flex: none; height: 4.25rem; border-radius: 10px; font: 600 1.3rem var(--font-heading); box-shadow: 0 0 28px rgb(240 180 69 / 0.3) }

/* In their usual corner, notices would cover that button. */
.toasts { --toasts-inset: auto auto 1rem 1rem }

.draw-area { grid-area: draw }
.carve-area { grid-area: carve }
.emblem-area { grid-area: emblem }
.border-area { grid-area: border }
.finish-area { grid-area: finish }
.make-area { grid-area: make }

@media (max-width: 66rem) {
  .workshop {
    grid-template-columns: repeat(2, minmax(0, 1fr));
    grid-template-areas: "top top" "draw carve" "emblem border" "finish finish" "make make";
  }

  .knock { position: static }
}

@media (max-width: 44rem) {
  .workshop {
    grid-template-columns: minmax(0, 1fr);
    grid-template-areas: "top" "draw" "emblem" "border" "carve" "finish" "make";
    row-gap: 1rem;
    padding: 1rem;
  }

  h1 { width: 100%; font-size: 1.5rem }
}
