.console {
  display: grid;
  grid-template: auto minmax(0, 1fr) / minmax(0, 1fr) clamp(340px, 28vw, 440px);
  height: 100dvh;
}

.console > :global(header) { grid-column: 1 / -1 }
main { display: grid; grid-template: minmax(0, 1fr) auto / minmax(0, 1fr) }

aside {
  display: flex;
  flex-direction: column;
  background: var(--panel);
  border-left: 1px solid var(--rule);
}

.work { display: flex; flex: 1; flex-direction: column; gap: 18px; padding: 14px; overflow-y: auto }
.work :global(button) { scroll-margin-block: 150px 24px }
aside > :global(.log) { flex: 0 0 clamp(6rem, 40vh - 11rem, 22rem) }

.under-map {
  display: flex;
  gap: 24px;
  align-items: center;
  justify-content: space-between;
  min-height: 96px;
  padding: 4px 18px;
  background: var(--panel);
  border-top: 1px solid var(--rule);
}

@media (width < 1240px) {
  .under-map { flex-direction: column; align-items: stretch; justify-content: center; gap: 6px; padding: 10px 14px }
  .under-map > :global(:is(.crews, .inspector, .legend)) { flex: none }
}

/* On a narrow or short screen the desk goes under the map, and the page scrolls. draft.stet has the
   same query. */
@media (width < 900px) or (height <= 540px) {
  .console { display: block; height: auto }
  .console > :global(header) { position: sticky; top: 0; z-index: 2 }
  main { grid-template-rows: min(70vw, 630px) auto }
  aside { border: 0; border-top: 1px solid var(--rule) }
  aside > :global(.log) { flex-basis: 16rem }
}
