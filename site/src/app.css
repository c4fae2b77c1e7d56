.console {
  display: grid;
  grid-template: auto minmax(0, 1fr) / minmax(0, 1fr) clamp(340px, 28vw, 440px);
  height: 100dvh;
}

.console > :global(header) { grid-column: 1 / -1 }
main { display: grid; grid-template: minmax(0, 1fr) auto / minmax(0, 1fr) }

aside {
  display: flex;
  flex-direction: column;
  background: var(--panel);
  border-left: 1px solid var(--rule);
}

.work { display: flex; flex: 1; flex-direction: column; gap: 18px; padding: 14px; overflow-y: auto }
aside > :global(.log) { flex: 0 0 21vh }

.under-map {
  display: flex;
  gap: 24px;
  align-items: center;
  justify-content: space-between;
  height: 96px;
  padding: 0 18px;
  background: var(--panel);
  border-top: 1px solid var(--rule);
}
