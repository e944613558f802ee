/* The design screen. */
.panel:has(.findings) { gap: 0.75rem; padding-block: 1rem 0.5rem }
.panel .tally { gap: 0.35rem }
.tally.whole h2 { color: var(--primary-text) }

.loops { display: flex; flex-wrap: wrap; gap: 0.3rem; max-height: 3.6rem; margin: 0.2rem 0 0; padding: 0; overflow-y: auto; list-style: none }
.loops li {
  min-width: 2.1rem;
  margin: 0;
  padding: 0.1rem 0.5rem;
  border-radius: 1rem;
  color: #2a1208;
  background: oklch(0.82 0.15 var(--hue));
  font-size: 0.8rem;
  font-weight: 600;
  text-align: center;
}

.loops li[aria-current="true"] { box-shadow: inset 0 0 0 2px #2a1208 }

#floor { touch-action: none; cursor: crosshair; border-radius: 1rem; outline-color: var(--turmeric); outline-offset: -2px }
#floor.moving { cursor: grab }
#floor:not(:focus-visible) { outline: none }
.unused { stroke: var(--flour); stroke-width: 14; opacity: 0.2 }
.mirrors { stroke: var(--turmeric); stroke-width: 4; stroke-dasharray: 4 22; opacity: 0.45 }
.aim { fill: none; stroke: var(--flour); stroke-width: 12; opacity: 0.55 }
.cursor { fill: none; stroke: var(--turmeric) }
.brush-icon { width: 1.15rem; stroke: currentColor }

/* Zoomable centers, enlarges and stops the box round the floor, so that box has to be just the
   floor's size. The floor is fitted to the view, without the strips beside it. */
.canvas .zoomable-frame { container-type: size }
.canvas .zoomable-fit { width: fit-content; margin-inline: auto }

/* The zoom buttons and the lamps keep to a strip on each side, so that they never cover a dot. */
.canvas > .zoomable { width: 100%; padding-inline: 2.5rem }
.canvas .zoomable-buttons { inset: 0 0 auto auto; flex-direction: column }
.stage:has(.zoomable) { --lamp-width: 2.75rem; --lamp-inset: 0.625rem }

.symmetries { display: grid; grid-template-columns: repeat(3, 1fr); gap: 0.35rem }
.symmetries button { flex-direction: column; gap: 0.15rem; height: auto; padding: 0.4rem 0.2rem; font-size: 0.8rem; background: var(--raised) }
.symmetries svg { width: 1.5rem; height: 1.5rem; fill: var(--primary-text) }
.symmetries [aria-pressed="true"] { border-color: var(--primary); box-shadow: 0 0 0 1px var(--primary); background: color-mix(in srgb, var(--turmeric) 22%, var(--raised)) }

.sizer output { margin-inline-start: 0.35rem; font: 400 1rem var(--font-sans) }
.sizer .pair > div { display: flex; align-items: center; gap: 0.35rem }

/* No height in the panel depends on the design. If one did, a press would move its own button, and
   a stroke would move the floor of a page that's scrolled to its end. The findings have room for two
   rows of chips and three suggestions, and scroll by themselves if there's more. */
.findings { flex: 1 0 auto; display: flex; flex-direction: column; gap: 0.75rem; height: 22.75rem; margin: -0.25rem -1.25rem; padding: 0.25rem 1.25rem; overflow-y: auto }
.panel .findings + section { padding-top: 0.9rem; border-top: 1px solid var(--rule) }
.sizer small { height: 1lh; white-space: nowrap }

/* Nor may the browser scroll to follow something that has moved inside one of these. */
.findings, .zoomable { overflow-anchor: none }

.advice { outline: none }
:is(.advice, .sizer) header { display: flex; align-items: center; justify-content: space-between; gap: 0.5rem }
.advice ol { display: grid; gap: 0.35rem; margin: 0; padding: 0; list-style: none }
.advice li { margin: 0 }

.suggestion {
  display: grid;
  grid-template-columns: auto 1fr;
  gap: 0 0.7rem;
  justify-items: start;
  width: 100%;
  height: auto;
  padding: 0.4rem 0.7rem;
  background: var(--raised);
  text-align: start;
  white-space: normal;
}

.suggestion:hover { border-color: var(--primary) }
.suggestion b { grid-row: span 2; display: grid; place-items: center; width: 1.5rem; height: 1.5rem; border-radius: 50%; color: #35100a; background: var(--turmeric) }
.suggestion small { color: var(--muted-foreground); font-weight: 400 }

.pointer circle { fill: var(--turmeric); stroke: var(--floor-edge); stroke-width: 8 }
.pointer text { fill: #35100a; font-size: 44px; font-weight: 700; text-anchor: middle; dominant-baseline: central; user-select: none }
.considered { fill: none; stroke: #fff; stroke-width: 20; filter: drop-shadow(0 0 18px #fff) }
