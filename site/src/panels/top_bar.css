header {
  display: flex;
  flex-wrap: wrap;
  align-items: center;
  gap: 6px 28px;
  min-height: 60px;
  padding: 6px 18px;
  background: var(--panel);
  border-bottom: 1px solid var(--rule);
}

h1 { display: flex; align-items: center; gap: 8px; margin: 0 auto 0 0; font-size: 1.15rem }
h1 :global(svg) { color: var(--lamp); filter: drop-shadow(0 0 6px var(--lamp)) }

.clock { display: flex; align-items: center; gap: 10px }
[role="timer"] { font: 600 1.6rem var(--digits) }
.stopped { color: var(--dim) }

dl { display: flex; gap: 22px; margin: 0 }
dl div { display: grid; min-width: 7.5em; text-align: end }
dt { color: var(--dim); font-size: 0.8rem }
dd { margin: 0; font: 600 1.35rem/1.15 var(--digits) }
.alarm dd { color: var(--alarm) }

nav { display: flex; gap: 2px }

@media (width < 1100px) {
  header { gap: 2px 12px }
  dl { gap: 12px }
}

@media (width < 620px) {
  header { padding: 4px 10px }
  h1 { font-size: 1rem }
  header:has(.clock) h1 { position: absolute; clip-path: inset(50%) }
  nav { margin-left: auto }
  .clock { gap: 6px }
  [role="timer"] { font-size: 1.25rem }
  dl { flex: 1 0 100%; justify-content: space-between; order: 1 }
  dl div { display: flex; align-items: baseline; gap: 6px }
  dd { font-size: 1rem }
}
