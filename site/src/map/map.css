.map { position: relative; min-height: 0; overflow: hidden; background: var(--land) }
.map :global(.zoomable-frame) { background: none; border-radius: 0 }
svg { display: block; width: 100%; height: 100%; overflow: visible }
