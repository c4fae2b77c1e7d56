.briefing { display: flex; flex-direction: column; gap: 16px; padding: 22px; overflow-y: auto }
h2 { margin: 0 0 8px; color: var(--lamp); font: 1.9rem/1.15 Georgia, serif }
hgroup p { color: var(--foreground); line-height: 1.5 }

fieldset { display: grid; gap: 6px; margin: 0; padding: 0; border: 0 }
legend { margin-bottom: 6px; color: var(--dim) }

.scenario {
  display: flex;
  align-items: center;
  gap: 12px;
  padding: 8px 12px;
  background: var(--raised);
  border: 1px solid var(--rule);
  border-radius: 8px;
  cursor: pointer;
}

.scenario:has(:checked) { border-color: var(--lamp) }
.scenario > span { display: grid; flex: 1 }
.scenario > .best { flex: none; justify-items: end }
small { color: var(--dim) }
button { flex: none; width: 100%; min-height: 44px; font-size: 1.1rem }
.options { display: grid; gap: 8px }
