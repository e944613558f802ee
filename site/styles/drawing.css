/* Pictures of a kolam. Widths are in the picture's units, of which 200 lie between two dots. */
svg path { stroke-linecap: round; stroke-linejoin: round }

.line { fill: none; stroke: oklch(0.82 0.15 var(--hue)); stroke-width: 15 }
.line.faded { opacity: 0.15 }
.whole > .line { stroke: var(--flour) }
.dots { stroke: var(--flour); stroke-width: 30 }
.barrier { stroke: #d9683f; stroke-width: 12 }
.barrier[data-mark="bridge"] { stroke: #ffc9a0; stroke-width: 9 }
.labels { font-size: min((22px + 2px * var(--grid-size)) * var(--label-zoom, 1), 94px); fill: currentColor; opacity: 0.55; text-anchor: middle; dominant-baseline: central; user-select: none }
