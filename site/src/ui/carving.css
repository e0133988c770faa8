.mold { border-radius: 14.5%; box-shadow: var(--cast-shadow) }
