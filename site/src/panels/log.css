.log { padding: 8px 14px; overflow-y: auto; background: var(--land); border-top: 1px solid var(--rule) }
ol { margin: 0; padding: 0; list-style: none; font-size: 0.88rem }
li { display: grid; grid-template-columns: auto 14px 1fr; gap: 8px; margin: 0; padding: 2px 0; color: #b9c4dc; line-height: 1.35 }
li :global(svg) { width: 14px; height: 14px; margin-top: 1px }
time { color: var(--dim); font-family: var(--digits) }

.tone-alarm { color: var(--alarm) }
.tone-good { color: var(--good) }
.tone-crew :global(svg) { color: var(--crew) }
.tone-call span { font-style: italic }
