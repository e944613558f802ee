/* The colored powder and the lamps. */
.powder { position: absolute; width: 0; height: 0 }

/* Every other region lies round a dot, so the even-odd rule colors just those. */
.lines.whole .line { fill: url("#powder"); fill-rule: evenodd; fill-opacity: 0.85 }
.examples .lines.whole .line { fill: none }
.sheet .lines.whole .line { fill-opacity: 0.3 }

.stage { --lamp-width: 4.25rem; --lamp-inset: 1.75rem }
.lamp { position: absolute; bottom: 1.25rem; left: var(--lamp-inset); width: var(--lamp-width); overflow: visible; opacity: 0.45; pointer-events: none; transition: opacity 0.8s }
.lamp + .lamp { left: auto; right: var(--lamp-inset) }
.lamp.lit { opacity: 1 }
.bowl { fill: #b9552a }
.wick { stroke: #1c0805; stroke-width: 3 }
.beads { stroke: var(--flour); stroke-width: 3.5 }
.flame { fill: #ffe08a; filter: drop-shadow(0 0 6px #ffb81f) drop-shadow(0 0 22px #ff8a00); scale: 0 }
.lit .flame { scale: 1 }

@media (prefers-reduced-motion: no-preference) {
  .flame { transition: scale 0.8s }
  .stage .lines.whole .line { animation: sprinkle 0.9s }
}

@keyframes sprinkle { from { fill-opacity: 0 } }

@media (max-width: 1100px) {
  .lamp { display: none }
}
