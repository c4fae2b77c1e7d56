@import "stet/look";

@palette { color: #ffc75f; gray: cool }

:root {
  color-scheme: dark;
  --font-size: 14px;
  --digits: ui-monospace, "SF Mono", Menlo, Consolas, "DejaVu Sans Mono", monospace;
  --dim: #93a1c0;
  --lamp: #ffc75f;
  --land: #0b1325;
  --water: #0d2440;
  --panel: #101a30;
  --raised: #17233f;
  --rule: #25324f;
  --alarm: #ff6f59;
  --crew: #ffd84a;
  --good: #7ee8a9;
}

/* The look's own grays, tinted to match the night. */
.dark {
  --background: #0b1325;
  --card: #17233f;
  --popover: #131e37;
  --muted: #131e37;
  --secondary: #26365a;
  --accent: #31446f;
  --border: #25324f;
  --muted-foreground: #a3b0cc;
}

body { background: var(--land) }

/* Whatever a circuit feeds takes that circuit's color. */
.fed-by-quarry { --feed: #55c8f5 }
.fed-by-abbey { --feed: #b39dff }
.fed-by-mill { --feed: #58dba4 }
.fed-by-harbor { --feed: #f59bd5 }
.fed-by-none { --feed: #46526f }

/* The lists of cards on the desk. */
.panel { display: grid; gap: 8px }
.panel > h2 { margin: 0; color: var(--dim); font-size: 0.78rem; letter-spacing: 0.09em; text-transform: uppercase }
.panel > p { margin: 0; color: var(--dim) }

.slip {
  display: grid;
  gap: 8px;
  padding: 10px 12px;
  background: var(--raised);
  border: 1px solid var(--rule);
  border-radius: 8px;
}

.slip > header { display: flex; align-items: center; justify-content: space-between; gap: 10px }
.slip h3 { margin: 0; font-size: 1rem }
.slip p { margin: 0 }
.slip small { color: var(--dim); font-size: 0.86rem }

.signal-flashing { --signal: var(--alarm) }
.signal-clear { --signal: var(--good) }
.signal-silent { --signal: var(--dim) }

dialog.wide-dialog { width: min(50rem, 100vw - 2rem); max-width: none }
