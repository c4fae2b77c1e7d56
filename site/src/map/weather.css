.weather { position: absolute; inset: 0; overflow: hidden; pointer-events: none }

/* The tile repeats, so sliding it down by its own height looks like endless rain. */
.rain { position: absolute; inset: -300px -100px 0 0; background: url(./rain.svg) }
.lightning { position: absolute; inset: 0; background: #cfe0ff; opacity: 0 }

@media (prefers-reduced-motion: no-preference) {
  .rain { animation: fall 0.7s linear infinite }
  .still .rain { animation-play-state: paused }
  .lightning { animation: strike 0.8s ease-out }
}

@keyframes fall { to { translate: -100px 300px } }
@keyframes strike { from { opacity: 0.3 } }
