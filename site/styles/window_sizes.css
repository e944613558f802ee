/* The page has three layouts, and the limits between them are only in this file.

   - Wide, which the other files style: the panel is beside the stage, and the page doesn't scroll.
   - Stacked, up to 820px wide, for an upright phone or tablet: the panel is under the stage, and
     the page scrolls.
   - Sideways, over 820px wide but at most 500px high, for a phone on its side: the panel is beside
     the stage, and the page scrolls a little so that the kolam keeps its size. */

/* Stacked. The zoom buttons' strip goes under the floor. */
@media screen and (max-width: 820px) {
  .app { display: block; height: auto; min-height: 100dvh }
  .bar { flex-wrap: wrap; gap: 0.25rem; padding: 0.5rem 0.75rem 0 }
  .bar h1 { gap: 0.4rem; font-size: 1.05rem }
  .actions button { padding-inline: 0.5rem }
  .bar [role="tablist"] { order: 1; flex-basis: 100%; justify-content: space-around; margin-block: 0 -1px }
  .screen { display: block }
  .stage { padding: 0.75rem 0.5rem }
  .canvas { flex: none; height: min(100vw - 1rem, 70dvh) }
  .hint { min-height: 2lh }

  .canvas:has(> .zoomable) { height: calc(min(100vw - 1rem, 70dvh) + 2.75rem) }
  .canvas > .zoomable { padding: 0 0 2.75rem }
  .canvas .zoomable-buttons { inset: auto 0 0; flex-direction: row; justify-content: center }
}

/* Sideways. The stage sets the page's height, and the panel is narrower so that the tools take one row. */
@media screen and (min-width: 821px) and (max-height: 500px) {
  .app:has(#floor, #guide) {
    height: auto;
    min-height: 100dvh;

    .screen { grid-template-columns: minmax(0, 1fr) 22rem }
    .stage { gap: 0.25rem; padding-block: 0.5rem }
    .panel { contain: size }

    /* The bar and the tools take nearly 128px of a touch screen, and the kolam has the rest. 208px is
       a little over the 200 that README.md promises in any window, and 272px a little over the 260
       that it promises at 844 × 390. Asking for more would only make a taller window scroll. */
    .canvas { min-height: clamp(208px, 100dvh - 128px, 272px) }
  }
}

/* Stacked or sideways, the tools are smaller, and a small picture needs larger labels. */
@media screen and (max-width: 820px), screen and (max-height: 500px) {
  .toolbar { gap: 0.35rem }
  .tray button { gap: 0.25rem; padding-inline: 0.5rem; font-size: 0.8rem }
  .labels { --label-zoom: 1.5 }
}

/* In those two layouts the panel can be narrow, and on a touch screen its buttons are larger. So the
   fixed heights in design.css need more room. */
@media (pointer: coarse), (max-width: 820px), (max-height: 500px) {
  .findings { height: 24.25rem }
  .sizer small { height: 2lh; white-space: normal }
}
