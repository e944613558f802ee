/* The guide, and its pictures of a kolam partway through. */
.to-come { fill: none; stroke: var(--flour); stroke-width: 6; opacity: 0.16 }
.sweep { fill: none; stroke: var(--turmeric); stroke-width: 24 }
.arrow { fill: var(--turmeric) }
.move-number rect { fill: var(--turmeric) }
.move-number path { stroke: var(--turmeric); stroke-width: 5 }
.move-number text { fill: #35100a; font-weight: 700; text-anchor: middle; dominant-baseline: central }

/* Among colored loops, the present move is white, so that it can't be taken for one of them. */
#guide .done:not(.whole) { opacity: 0.75 }
#guide .done:not(.whole) ~ g { --turmeric: #fff }

@media (prefers-reduced-motion: no-preference) {
  #guide .sweep { stroke-dasharray: 1 2; animation: sweep var(--move-time) linear }
  #guide .arrow { animation: arrive var(--move-time) step-end }
}

@keyframes sweep { from { stroke-dashoffset: 1 } }
@keyframes arrive { from { opacity: 0 } }

.instruction { min-height: 4lh; font-size: 1.25rem; line-height: 1.35 }
.nearby { display: grid; gap: 2px; margin: 0 -0.5rem; padding: 0; outline: none; list-style: none }
.nearby li { margin: 0 }
.nearby button { display: grid; grid-template-columns: 1.8rem 1fr; align-items: baseline; gap: 0.4rem; width: 100%; padding: 0.45rem 0.5rem; border-radius: var(--radius); text-align: start }
.nearby button:hover { background: var(--raised) }
.nearby button[aria-current="step"] { background: color-mix(in srgb, var(--turmeric) 25%, var(--panel)) }
.nearby b { color: var(--primary-text); text-align: center }
