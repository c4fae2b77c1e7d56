.coach { flex: none; padding: 8px 14px 10px; border-bottom: 1px solid var(--rule); transition: background 0.3s }
header { display: flex; align-items: center; justify-content: space-between; gap: 8px; min-height: 32px }
h2 { margin: 0; font-size: 1rem }
button { flex: none }

/* Two lines are kept for it, so that the cards below don't jump. */
p { min-height: 2.8em; margin: 0; color: #c5cfe6; font-size: 0.95rem; line-height: 1.4 }

.waiting { background: #ffc75f17 }
.waiting h2 { color: var(--lamp) }
