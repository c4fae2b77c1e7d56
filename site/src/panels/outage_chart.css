.chart { flex: none; width: 100% }
line { stroke: var(--rule) }
text { fill: var(--dim); font-size: 11px }
.title { font-size: 12px }
.count { text-anchor: end }
.time { text-anchor: middle }

path { fill: none; stroke-width: 1.5; stroke-linejoin: round }
.yours { fill: #ffc75f44; stroke: var(--lamp); stroke-width: 3 }
.veteran { stroke: #55c8f5 }
.repairs-only { stroke: var(--dim); stroke-dasharray: 4 3 }
