header { display: flex; align-items: center; justify-content: space-between; gap: 1rem; min-height: 2rem }
h3 { margin: 0; font: 500 1.1rem var(--font-heading) }
.stepper { display: flex; align-items: center }
.stepper output { width: 5.5rem; text-align: center }
