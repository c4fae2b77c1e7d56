.inspector { display: flex; flex: 1; align-items: center; gap: 8px; min-width: 0 }
.details { flex: 1; min-width: 0 }
h2 { display: inline; margin: 0 10px 0 0; font-size: 1.1rem }
p { margin: 0 }
.facts { display: inline-block; color: var(--dim); font-size: 0.9rem }
.outlook { font-size: 0.95rem; line-height: 1.3 }
.risky { color: #ffb0a4 }
.inspector > :global(button) { flex: none }
.control { position: relative; flex: none }

.now { margin-right: 6px; padding: 1px 6px; background: var(--secondary); border-radius: 4px; color: inherit; font-weight: 700; text-transform: uppercase }

.adding { display: flex; flex-wrap: wrap; align-items: center; gap: 4px 6px; margin-top: 4px }
.adding span { color: var(--lamp); font-size: 0.9rem }
.adding button { border: 1px dashed var(--lamp) }

/* It hangs under the button, so that nothing moves as turns come and go. */
.turn { position: absolute; top: 100%; left: 50%; translate: -50% 2px; color: var(--lamp); font-size: 0.84rem; white-space: nowrap }

/* Here the crews are listed just below, so it needs room of its own. */
@media (width < 1240px) {
  .control { margin-bottom: 1.1rem }
}

/* Room is kept for the draft's buttons, so that the map doesn't jump from one switch to the next. */
@media (width >= 1240px) {
  .inspector:has(.adding) { flex-grow: 1.7 }
  .inspector:has(.adding) .outlook { min-height: 2.6em }
}

@media (width < 620px) {
  .adding span { flex-basis: 100% }
}
