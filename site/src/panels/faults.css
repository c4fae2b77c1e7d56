.fault { border-left: 3px solid var(--alarm) }
header small { flex: none }
.repair { display: flex; align-items: center; gap: 10px }
progress { flex: 1; width: 0; height: 6px; accent-color: var(--crew) }

.evidence { display: flex; flex-wrap: wrap; gap: 4px; margin: 0; padding: 0; list-style: none }
.evidence li { margin: 0; padding: 1px 8px; background: var(--land); border-radius: 99px; color: var(--signal, #b9c4dc); font-size: 0.82rem }

.suspects { display: grid; gap: 4px }
.attended { display: flex; align-items: center; gap: 6px; color: var(--crew); font-size: 0.92rem }
button { justify-content: start }
.drive { margin-left: auto; padding-left: 10px; font-weight: 400; opacity: 0.8 }
