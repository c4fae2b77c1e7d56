path { fill: none; stroke-linecap: round; stroke-linejoin: round }
text { text-anchor: middle }

.sea { fill: var(--water) }
.wave { stroke: #1a3a5c; stroke-width: 1.5; stroke-dasharray: 22 30 }
.river { stroke: var(--water); stroke-width: 24 }
.streets { stroke: #16213a; stroke-width: 6 }
.trees { fill: #12302f; stroke: var(--land); stroke-width: 1 }
.water-name { fill: #4f7aa6; font: italic 17px Georgia, serif; letter-spacing: 0.25em }
.depot path { fill: #2b3858 }
.depot text { fill: #8493b5; font-size: 13px }
