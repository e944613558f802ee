/* The courtyard's plan, its figures and the table of dots. */
.canvas > .plan { width: 100cqw; height: 100cqh }
.ground { fill: #d9a06633 }
.inside { fill: var(--floor); stroke: var(--turmeric); stroke-width: 1.5; stroke-dasharray: 6 8; stroke-opacity: 0.6 }
.dimensions path { fill: none; stroke: currentColor; stroke-width: 1.5; opacity: 0.6 }
.dimensions text { fill: currentColor; font-size: 28px; text-anchor: middle }

.panel .segmented { align-self: start }
.measurements { display: grid; grid-template-columns: repeat(3, minmax(0, 1fr)); align-items: start; gap: 0.5rem }
.spacing { display: grid; grid-template-columns: repeat(2, minmax(0, 1fr)); align-items: end; gap: 0 0.5rem }
.spacing > div { display: contents }
.spacing [aria-live] { grid-area: 2 / 1 / auto / -1 }
:is(.measurements, .spacing) input { background: var(--raised) }
:is(.measurements, .spacing) input[aria-invalid=true] { border-color: var(--destructive) }

.figures { display: grid; grid-template-columns: 1fr 1fr; gap: 0.7rem 1rem; margin: 0 }
.figures dt { color: var(--muted-foreground); font-size: 0.85rem }
.figures dd { margin: 0; font-size: 1.15rem; font-weight: 600 }

.dot-table { --row-background: var(--panel); --background: var(--panel); font-size: 0.85rem }
.dot-table :is(th, td) { height: auto; padding: 0.3rem 0.45rem }
