.switching { position: relative }
.write { position: absolute; top: -6px; right: 0; min-height: 28px }

.proposal { border-left: 3px solid var(--rule) }
.highlighted { border-left-color: white }
.order { border-left: 3px solid var(--crew) }
.order > header { gap: 16px }
.order h3 { flex: 1 }
.order button { flex: none }

ol { display: grid; gap: 2px; margin: 0; padding: 0; list-style: none; counter-reset: step; font-size: 0.92rem }
li { display: flex; align-items: center; gap: 8px; margin: 0; counter-increment: step }
li b { flex: 0 0 4.6em; font-weight: 600 }
li span { flex: 1; color: #b9c4dc }
li :global(svg) { color: var(--crew) }

li::before {
  content: counter(step);
  flex: 0 0 18px;
  background: var(--secondary);
  border-radius: 9px;
  font-size: 0.78rem;
  font-weight: 700;
  line-height: 18px;
  text-align: center;
}

.highlighted li::before { background: white; color: var(--land) }
.current::before { background: var(--crew); color: var(--land) }
.done::before { content: "✓"; color: var(--good) }
.done b { color: var(--dim) }

.choices { display: flex; gap: 6px }
.choice { display: grid; flex: 1; align-content: start; gap: 4px }
.choices button { display: grid; gap: 0; height: auto; padding: 5px 8px; line-height: 1.25; white-space: normal }
.choices span { font-size: 0.84rem; font-weight: 400 }
.copies { display: flex; justify-content: space-around; margin-top: -6px }
.copies button { min-height: 26px; font-size: 0.9rem }
