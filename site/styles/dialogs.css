/* The gallery of patterns, and the help. */
.gallery, .help { max-width: none; background: var(--panel) }
:is(.gallery, .help) header { display: flex; align-items: center; justify-content: space-between }
:is(.gallery, .help) h2 { margin: 0; font-size: 1.5rem }

.help { width: min(38rem, 100vw - 1.5rem) }
.examples { display: grid; grid-template-columns: repeat(3, 1fr); gap: 0.75rem }
.rules { display: block }
.rules dt { color: inherit; font-weight: 600 }
.rules dd { margin: 0 0 0.5rem }
.examples figure { margin: 0 }
.examples svg { border-radius: var(--radius); background: var(--floor) }

.gallery { width: min(54rem, 100vw - 1.5rem) }
.gallery h3 { margin: 0 0 0.5rem; font-size: 1.2rem }
.gallery footer { display: flex; flex-wrap: wrap; align-items: center; gap: 0.5rem }
.gallery footer span { flex: 1 1 16rem }

.by-rows { display: flex; flex-flow: row wrap; align-items: end; gap: 0.35rem 0.5rem; max-width: none }
.by-rows label { flex: 1 1 12rem }
.by-rows button { align-self: end }
.by-rows input { background: var(--raised) }
.by-rows > div { flex-basis: 100%; overflow-wrap: anywhere }

.patterns { display: grid; grid-template-columns: repeat(4, 1fr); gap: 1rem }
.kept { display: grid; grid-template-columns: repeat(8, 1fr); gap: 0.5rem }
:is(.patterns, .kept) button { display: grid; grid-template-columns: 100%; gap: 0.35rem; font-weight: 600; text-align: start }
:is(.patterns, .kept) svg { width: calc(100% * min(var(--shape), 1)); height: auto; border-radius: var(--radius); background: var(--floor); transition: background 0.15s }
.kept button { grid-template-rows: 1fr auto; align-items: center }
.kept svg { border-radius: 4px }
:is(.patterns, .kept) button:hover svg { background: #7a1f14 }
:is(.patterns, .kept) .line { stroke-width: 20 }
:is(.patterns, .kept) small { color: var(--muted-foreground); font-weight: 400 }

@media (max-width: 620px) {
  .patterns { grid-template-columns: repeat(2, 1fr) }
  .kept { grid-template-columns: repeat(4, 1fr) }
}
