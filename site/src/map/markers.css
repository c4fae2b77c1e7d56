.markers { pointer-events: none }
text { fill: var(--land); font-size: 13px; font-weight: 700; text-anchor: middle }

.indicator { fill: var(--signal, #33405f); stroke: var(--land); stroke-width: 2 }
.indicator.signal-silent { fill: var(--land); stroke: var(--dim) }

.call path { fill: #dfe7f8 }
.call.clue path { fill: var(--lamp) }
.ring { fill: none; stroke: #dfe7f8; stroke-width: 2; opacity: 0 }

.fault-mark circle:not(.ring) { fill: var(--alarm); stroke: var(--land); stroke-width: 2 }
.fault-mark .ring { stroke: var(--alarm) }
.fault-mark path { fill: white }

.step-number circle { fill: white; stroke: var(--land); stroke-width: 2 }

.route { fill: none; stroke: var(--crew); stroke-width: 2.5; stroke-dasharray: 1 7; stroke-linecap: round }
.truck path { fill: #aab4cc; stroke: var(--land); stroke-width: 1.5 }
.truck.busy path { fill: var(--crew) }
.truck circle { fill: var(--land); stroke: #aab4cc; stroke-width: 1.5 }

@media (prefers-reduced-motion: no-preference) {
  .truck { transition-property: translate; transition-timing-function: linear }
  .call .ring { animation: ripple 1.2s ease-out 2 }
  .fault-mark .ring { animation: ripple 1.8s ease-out infinite }
  .indicator.signal-flashing { animation: flash 1s steps(2, jump-none) infinite }
}

@keyframes ripple { from { scale: 0.3; opacity: 1 } }
@keyframes flash { to { fill: #ffd0c7 } }
