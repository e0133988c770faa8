.mold { position: relative; display: block; width: 100%; border-radius: 14.5%; box-shadow: var(--cast-shadow); cursor: pointer; transition: scale 0.1s }
.mold:active { scale: 0.985 }

.mold span {
  position: absolute;
  right: 4.5%;
  bottom: 7.5%;
  color: #4a2510;
  font: italic 600 1.05rem var(--font-heading);
  text-shadow: 0 1px rgb(255 220 170 / 0.45);
  rotate: -45deg;
}

.section { display: flex; align-items: center; justify-content: center; gap: 0.75rem; min-height: 2rem }
.section svg { flex: none; width: 4.5rem; border-radius: 3px; fill: #c0834c }
.section p { margin: 0; color: var(--muted-foreground) }
