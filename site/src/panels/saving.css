.saving { color: var(--dim); font-size: 0.84rem; line-height: 1.3; text-align: center }
b { color: var(--good); font-weight: 600 }
.cost b { color: #ffb0a4 }
