header { display: flex; align-items: center; justify-content: space-between; gap: 1rem; min-height: 2rem; margin: 0 }
h3 { margin: 0; font: 500 1.1rem var(--font-heading) }
.stepper { display: flex; align-items: center }
.stepper output { width: 5.5rem; text-align: center }

.gallery { display: grid; grid-template-columns: repeat(5, minmax(0, 1fr)) auto; gap: 0.5rem; margin-top: 0.5rem }
.gallery > button { height: 4.75rem; overflow: hidden; border: 1px solid var(--border); border-radius: 8px; background: var(--card); text-align: center }
.gallery > button:hover { border-color: #f0c674 }
.gallery .clear { border-style: dashed; background: none; color: var(--muted-foreground) }
.gallery svg { display: block; width: 100%; height: 100%; padding-block: 0.25rem; fill: #f0c674 }

/* Beside the patterns, these stay in view with the pictures on a low screen. */
.nudges { display: grid; gap: 0.25rem }
.nudges button { height: auto; padding-inline: 0.55rem }

@media (max-width: 75rem) {
  .gallery { grid-template-columns: repeat(5, minmax(0, 1fr)) }
  .nudges { grid-column: 1 / -1; grid-template-columns: 1fr 1fr; gap: 0.5rem; min-height: 2.75rem }
}
