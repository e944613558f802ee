/* The sheet to print, which lies on a desk while it's on the screen. */
.sheet { --panel: #fff; --turmeric: #c0261a; --flour: #1c1410; display: grid; grid-template-columns: minmax(0, 1fr); gap: 1.25rem; color: #1c1410; background: #fff }
.sheet h2 { margin: 0; font-size: 2rem }
.sheet h3 { margin: 0 0 0.4rem; font-size: 1.3rem; break-after: avoid }
.sheet p { margin: 0 }
/* A picture's longer side fills its column, up to --longest. */
.sheet svg { display: block; width: calc(min(100%, var(--longest, 100%)) * min(var(--shape), 1)); height: auto; margin-inline: auto; overflow: visible }
.sheet .labels { --label-zoom: 1.8; opacity: 0.75 }
.sheet .lines:not(.whole) .line { stroke: oklch(0.6 0.16 var(--hue)) }

.overview { display: grid; grid-template-columns: 1.1fr 1fr; align-items: center; gap: 1.5rem }
.overview > div { display: grid; gap: 0.7rem }
.row-counts { color: #a8321c; font-size: 1.1rem; font-weight: 600 }
.sheet :is(.refused, .too-wide) { display: grid; gap: 0.25rem; border: 1px solid; font-weight: 600 }

.pictures { display: grid; grid-template-columns: repeat(2, 1fr); gap: 0.75rem 1.5rem; margin-top: 0.5rem }
.pictures figure { margin: 0; padding-top: 0.4rem; border-top: 1px solid #ddd; break-inside: avoid }
.pictures svg { --longest: 19rem }
.pictures .done .line { stroke: #aaa; stroke-width: 10 }
.pictures .sweep { stroke-width: 16 }
.pictures .move-number text { fill: #fff }
.pictures ol { margin: 0; padding: 0; font-size: 0.8rem; line-height: 1.3; list-style: none }
.pictures li { display: grid; grid-template-columns: minmax(1.7rem, auto) 1fr; column-gap: 0.2rem; margin: 0.15rem 0 }
.pictures b { color: #c0261a }

/* A large grid's pictures get a row each, or their numbers would hide the line. */
@media print, (min-width: 621px) {
  .pictures.large { grid-template-columns: 1fr }
  .pictures.large figure { display: grid; grid-template-columns: 3fr 2fr; align-items: center; gap: 1rem }
  .pictures.large svg { --longest: 108mm }
}

/* Beyond 15 dots a side, they're printed 7 mm apart, at which 25 just fit across A4. Words go beside
   a picture if there's room, and otherwise under it. */
.vast { --picture-width: calc(7mm * (var(--columns) + 1)) }
.sheet.vast svg { flex: none; width: min(100%, var(--picture-width)) }
.vast .pictures { grid-template-columns: repeat(auto-fill, minmax(min(100%, max(55mm, var(--picture-width))), 1fr)) }
.vast :is(.overview, figure) { display: flex; flex-wrap: wrap; align-content: start; align-items: center; gap: 0.25rem 1rem; padding-inline-start: 1mm }
.vast .overview > div { flex: 1 1 70mm }
.vast .pictures ol { flex: 1 1 50mm; columns: 55mm }
.vast .pictures li { break-inside: avoid }

@media screen {
  /* There may be hundreds of pictures, so only those in sight are laid out. */
  .vast figure { content-visibility: auto; contain-intrinsic-height: auto calc(7mm * (var(--rows) + 4)) }
  .desk { position: relative; grid-column: 1 / -1; display: grid; justify-items: center; align-content: start; gap: 1rem; padding: 1rem 0.5rem 2rem; overflow-y: auto; background: var(--floor) }
  .desk > button { color: #35100a; background: var(--turmeric) }
  .sheet { width: min(52rem, 100%); padding: clamp(1rem, 4vw, 3rem); border-radius: 4px; box-shadow: 0 8px 40px #0008 }
}

@media screen and (max-width: 620px) {
  .overview, .pictures { grid-template-columns: minmax(0, 1fr) }
}

@media print {
  @page { margin: 12mm }
  .app, .screen { display: block; height: auto; background: none }
  .bar, .desk > button { display: none }
  .sheet { display: block }
  .drawing-steps { break-before: page }
  .pictures svg { --longest: 76mm }
}
