.crews { flex: 0 1 25.5em; margin: 0; padding: 0; list-style: none; font-size: 0.92rem; outline: none }
li { display: flex; align-items: center; gap: 8px; min-height: 26px; margin: 0; color: var(--dim) }
li span { flex: 1 }
button { flex: none; scroll-margin-block: 150px 170px }

/* It's no taller than its row, so that the map doesn't jump as advice comes and goes. */
.primary { height: 24px; min-height: 0; padding-block: 0 }

.busy { color: var(--foreground) }
.busy :global(svg) { color: var(--crew) }
