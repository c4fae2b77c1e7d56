.debrief { display: flex; flex: 1; flex-direction: column; gap: 12px; padding: 18px 22px; overflow-y: auto }
hgroup > :global(.stars) { font-size: 1.9rem }
h2 { margin: 2px 0 6px; color: var(--lamp); font: 1.9rem/1.15 Georgia, serif; outline: none }
hgroup p { color: var(--foreground); line-height: 1.45 }
h3 { margin: 0 0 -6px; color: var(--dim); font-size: 0.86rem; font-weight: 400 }

dl { display: grid; gap: 4px; margin: 0 }
dl div { display: flex; align-items: center; gap: 8px }
dl div::before { content: ""; flex: 0 0 20px }
dt { flex: 1; color: var(--foreground) }
dd { margin: 0; font: 600 1rem var(--digits) }

/* These are the key to the chart. */
.yours::before { height: 10px; background: #ffc75f55; border-top: 2px solid var(--lamp) }
.veteran::before { border-top: 2px solid #55c8f5 }
.repairs-only::before { border-top: 2px dashed var(--dim) }
.yours dd { color: var(--lamp) }

footer { display: flex; flex-wrap: wrap; gap: 8px }
footer button { flex: 1 1 auto }
