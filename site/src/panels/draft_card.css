.draft { border-left: 3px solid var(--lamp); outline: none; scroll-margin-block: 100px 14px }
.draft :global(ul) { gap: 3px }
.draft :global(li) { gap: 0; padding: 1px 0 }

.draft-step { display: flex; flex: 1; align-items: center; gap: 2px; min-width: 0; font-size: 0.92rem }
.icon { flex: none }
.pick { display: flex; flex: 1; align-items: center; gap: 2px; min-width: 0; min-height: 30px; padding: 1px 4px; border-radius: 5px; text-align: start }

/* A disabled button would swallow the tap that moves another step to its place. */
.pick:disabled { opacity: 1; pointer-events: none }
.pick :global(svg) { flex: none; color: var(--dim) }
.pick[aria-pressed="true"] { background: #ffc75f26 }
.pick[aria-pressed="true"] :global(svg) { color: var(--lamp) }
.says { flex: 1; min-width: 0; line-height: 1.3 }
.says b { font-weight: 600 }
.says span { color: #b9c4dc }

.place {
  flex: none;
  min-width: 18px;
  margin-right: 6px;
  background: var(--secondary);
  border-radius: 9px;
  font-size: 0.78rem;
  font-weight: 700;
  line-height: 18px;
  text-align: center;
}

.marked .place { background: var(--alarm); color: var(--land) }
.marked .says :is(b, span) { color: #ffb0a4 }
.unchecked .says :is(b, span) { color: var(--dim) }

.run { display: grid; gap: 0; height: auto; padding: 5px 8px; line-height: 1.25; white-space: normal }
#run-draft { scroll-margin-bottom: 64px }
.run span { font-size: 0.84rem; font-weight: 400 }
