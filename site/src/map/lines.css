path { stroke-linecap: round; stroke-linejoin: round }
text { text-anchor: middle; user-select: none }
[role="button"] { cursor: pointer; outline: none }

.houses { pointer-events: none }
.glow { opacity: 0; transition: opacity 0.7s }
.walls { fill: #1e2943; transition: fill 0.7s }
.windows { fill: #0a101f; transition: fill 0.7s }
.lit .glow { opacity: 1 }
.lit .walls { fill: #57506a }
.lit .windows { fill: #ffe09a }

/* A click up to half a block from a wire picks its section. The ends are cut square, so that they
   don't reach past a switch to the next section's wire. */
.frontage { fill: none; stroke: transparent; stroke-width: 64; stroke-linecap: butt }

.wire { fill: none; stroke: var(--feed); stroke-width: 4; transition: stroke 0.4s }
.flow { fill: none; stroke: white; stroke-width: 2; stroke-dasharray: 0.1 19.9; opacity: 0.85 }
.halo { fill: none; stroke: transparent; stroke-width: 26; transition: stroke 0.3s }
[data-promised="quarry"] .halo { stroke: #55c8f530 }
[data-promised="abbey"] .halo { stroke: #b39dff38 }
[data-promised="mill"] .halo { stroke: #58dba430 }
[data-promised="harbor"] .halo { stroke: #f59bd530 }
.section:is(:hover, :focus-visible, .selected) .halo { stroke: #ffffff26 }
.section.suspect .halo { stroke: #ff5d4748 }
.section.suspect:is(:hover, :focus-visible, .selected) .halo { stroke: #ff5d4788 }
.section.suspect .wire { stroke: var(--alarm); stroke-dasharray: 7 8 }
.section.tagged .wire { stroke: var(--crew); stroke-dasharray: 7 8 }

.name { fill: #c5cfe6; font-size: 14.5px; paint-order: stroke; stroke: #0a1122; stroke-width: 3 }
.fed-by-none .name { fill: #8794b3 }
.suspect .name { fill: #ffb0a4 }
.section:is(:focus-visible, .selected) .name { fill: white; text-decoration: underline }

.substation rect { fill: var(--land); stroke: var(--feed); stroke-width: 3 }
.substation path { fill: var(--feed) }
.gauge { stroke: var(--rule); stroke-width: 6 }
.load { stroke: var(--feed); stroke-width: 6 }
.amps { fill: #c5cfe6; font-size: 13px }
.substation + .name { fill: var(--feed); font-size: 17px; font-weight: 700 }

.switch rect { fill: var(--feed); stroke: var(--land); stroke-width: 2; transition: fill 0.4s }
.switch text { fill: #0a1122; font-size: 13px; font-weight: 700 }
.switch.fed-by-none text { fill: #e8edf8 }
.switch.open rect { fill: var(--land); stroke: #c5cfe6; stroke-dasharray: 4 3 }
.switch.tripped rect { stroke: var(--alarm); stroke-width: 3; stroke-dasharray: none }
.target { fill: transparent }
.switch:hover .target { fill: #ffffff26 }
.switch:is(:focus-visible, .selected) .target { fill: #ffffff26; stroke: white; stroke-width: 2 }

@media (prefers-reduced-motion: no-preference) {
  :global(.is-running) .flow { animation: flow 1.4s linear infinite }
}

@keyframes flow { to { stroke-dashoffset: -20 } }
