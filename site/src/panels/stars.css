.stars { display: inline-flex; gap: 0.12em; color: #46526f }
.stars :global(svg) { width: 1em; height: 1em }
.earned { color: var(--lamp); fill: currentColor }
