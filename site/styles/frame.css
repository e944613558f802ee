/* The bar along the top, and under it a stage for the picture with a panel beside it. */
.app { display: grid; grid-template: auto minmax(0, 1fr) / minmax(0, 1fr); height: 100dvh; background: var(--panel) }

.bar { display: flex; align-items: center; gap: 0.5rem 2rem; padding: 0.5rem 1.25rem; border-bottom: 1px solid var(--rule) }
.bar h1 { display: flex; align-items: center; gap: 0.65rem; margin: 0; font-size: 1.3rem; white-space: nowrap }
.bar h1 img { width: 2.1rem; height: 2.1rem }
.actions { display: flex; gap: 0.15rem; margin-inline-start: auto }

.bar [role="tablist"] { align-self: stretch; margin-block: -0.5rem calc(-0.5rem - 1px); border: 0; box-shadow: none }
.bar [role="tab"] { height: auto; min-height: 2.75rem; font-size: 1rem }

.screen { display: grid; height: 100%; margin: 0; grid-template: minmax(0, 1fr) / minmax(0, 1fr) 24rem; padding: 0 }

.stage {
  position: relative;
  display: flex;
  flex-direction: column;
  gap: 0.5rem;
  padding: 1rem;
  color: var(--flour);
  background: radial-gradient(circle at 50% 48%, #5c1b11, var(--floor) 45%, var(--floor-edge) 110%);
}

.canvas { flex: 1; display: grid; place-items: center; min-height: 0; container-type: size }
.canvas > svg, #floor { width: min(100cqw, 100cqh * var(--shape)) }

.stage.bare { grid-column: 1 / -1; justify-content: center; min-height: 60dvh }
.empty-floor { display: grid; justify-items: center; gap: 1rem }
.notice { max-width: 24rem; margin: 0; font-size: 1.2rem; text-align: center }
.hint { margin: 0; text-align: center; font-size: 0.9rem; opacity: 0.8 }

/* Controls that lie on the stage. */
.toolbar { display: flex; flex-wrap: wrap; justify-content: center; gap: 0.35rem 0.75rem }
.tray { display: flex; align-items: center; gap: 2px; padding: 4px; border-radius: 2rem; background: #0006 }
.tray button { border: 0; border-radius: 2rem; color: var(--flour); background: none; box-shadow: none; outline-color: var(--turmeric) }
.tray button:hover:enabled { background: #fff2 }
.tray button:is([aria-pressed="true"], .main):enabled { color: #35100a; background: var(--turmeric) }

.panel { position: relative; display: flex; flex-direction: column; gap: 1rem; padding: 1.25rem; overflow-y: auto }
.panel section { display: flex; flex-direction: column; gap: 0.6rem }
.panel section + section { padding-top: 0.9rem; border-top: 1px solid var(--rule) }
:is(h2, h3) { font-family: var(--font-heading) }
.panel h2 { margin: 0; font-size: 1.9rem; line-height: 1.1 }
.panel h3 { margin: 0; font-size: 1.2rem }
.panel p { margin: 0 }
.pair { display: grid; grid-template-columns: 1fr 1fr; gap: 0.35rem }

/* Messages keep the same 1rem from the window's top as from its foot (messages.stet says when they
   move). Stet's own notice, such as that it couldn't save, takes two lines in the narrowest window,
   or nearly 4rem. So while there's one, the toasts start at 5.5rem, just below it. */
.messages-on-top .toasts { --toasts-inset: 1rem 1rem auto auto }
body:has(.messages-on-top) #notices { inset-block: 1rem auto }
body:has(#notices p) .messages-on-top .toasts { --toasts-inset: 5.5rem 1rem auto auto }

/* Here the bar has no room for its buttons' words, which are left for screen readers. */
@media screen and (max-width: 940px) {
  .actions span { position: absolute; width: 1px; overflow: hidden; clip-path: inset(50%); white-space: nowrap }
}
