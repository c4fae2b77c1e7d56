.map { position: relative; min-height: 0; overflow: hidden; background: var(--land); outline: none; scroll-margin-top: 8rem }
.map :global(.zoomable-frame) { background: none; border-radius: 0 }
svg { display: block; width: 100%; height: 100%; overflow: visible }

.preview { position: absolute; inset: 0; border: 3px dashed var(--lamp); pointer-events: none }

/* It lies over the bay, clear of the lines and the zoom buttons. */
.banner {
  position: absolute;
  bottom: -3px;
  left: -3px;
  display: flex;
  align-items: center;
  gap: 8px;
  max-width: calc(100% - 120px);
  padding: 4px 6px 4px 10px;
  background: var(--lamp);
  border-radius: 0 8px 0 0;
  pointer-events: auto;
}

.banner p { margin: 0; color: var(--land); line-height: 1.1 }
.banner b { text-transform: uppercase }
.banner button { flex: none }

@media (width < 620px) {
  .banner { padding-block: 1px; font-size: 0.86rem }
}
