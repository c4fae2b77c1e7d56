.turn { color: var(--lamp); font-size: 0.84rem }
