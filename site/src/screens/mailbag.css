section { display: grid; grid-column: 1 / -1; gap: 0.7rem }
header { display: flex; flex-wrap: wrap; gap: 0.3rem 0.8rem; align-items: center; min-height: 2.2rem }
header h2 { color: var(--brass); font-size: 1.1rem }
header p { color: #c4b6d6 }
header button { margin-left: auto }
header button:enabled { background: var(--brass); color: var(--ink); animation: beckon 900ms 6 alternate }
@keyframes beckon { to { box-shadow: 0 0 1.2rem var(--brass) } }

ul { margin: 0; padding: 0; list-style: none }

.parcels { display: grid; grid-template-columns: repeat(auto-fit, minmax(9.5rem, 1fr)); gap: 0.9rem 0.6rem }

.tag {
  position: relative;
  display: flex;
  flex-direction: column;
  margin: 0;
  padding: 0.75rem 0.65rem 0.5rem;
  border-radius: 0.4rem;
  background:
    repeating-linear-gradient(-45deg, #b8394a 0 8px, #fff8e6 0 14px, #47558f 0 22px, #fff8e6 0 28px) top / 100% 5px no-repeat,
    var(--paper);
  color: var(--ink);
  color-scheme: light;
  transition: translate 150ms, background-color 150ms;
}
.tag.here { translate: 0 -3px; box-shadow: 0 0 0 3px var(--brass), 0 0 1.2rem #e6b45080 }
.tag.elsewhere { background-color: #c9bca8 }
.tag > :global(svg) { position: absolute; top: -0.3rem; right: 0.2rem; width: min(23%, 4.4rem); height: auto; rotate: 6deg }
.tag h3 { padding-right: 20%; font-size: 0.88rem }
.tag p { color: var(--faded-ink); font-size: 0.76rem; font-style: italic }

.hints { flex: 1; margin-bottom: 0.3rem; font-size: 0.88rem; line-height: 1.25 }
.hints li { display: flex; gap: 0.15rem; margin: 0 }
.hints li > :global(*) { display: flex; flex: none; align-items: center; height: 1.25em }
.agrees { color: var(--right); font-weight: 700 }
.disagrees { color: var(--wrong); text-decoration: line-through }

footer { display: flex; flex-wrap: wrap; align-items: center; justify-content: space-between }
footer button { border-color: transparent; background: #3a2547; color: var(--paper) }
footer button:hover { background: #5c3a73 }
.whereabouts { color: var(--faded-ink); font-size: 0.76rem }
:is(.here, .elsewhere) .whereabouts { color: var(--ink); font-weight: 700 }

/* On an upright phone, the labels are a strip that stays at the foot of the window while she peeks.
   That needs room for the picture, which is 72vw high, and for two rows of the notebook. */
@media (width < 60rem) and (height >= calc(72vw + 23rem)) {
  .at-slot, .at-slot .parcels { position: sticky; bottom: 0; z-index: 3; background: var(--night) }
  .at-slot { margin: 0 -0.5rem -0.5rem; padding: 0 0.5rem 0.5rem }
  .at-slot .parcels { display: flex; gap: 0.5rem; margin: -0.5rem; padding: 0.5rem; overflow-x: auto; scrollbar-width: thin }

  /* The heading scrolls with the notebook until she can knock, and then joins the strip. */
  .at-slot:has(header button:disabled) { display: contents }
  .at-slot header { flex-wrap: nowrap; gap: 0.5rem; padding-top: 0.3rem; font-size: 0.8rem; line-height: 1.1 }
  .at-slot header button { flex: none; font-size: inherit }

  /* A third label shows at the edge, so that she knows to swipe. */
  .at-slot .tag { flex: 0 0 min(44%, 12rem); padding: 0.55rem 0.4rem 0.3rem }
  .at-slot .tag p { display: none }
  .at-slot .tag h3 { margin-bottom: 0.35rem; padding-right: 1.4rem; font-size: 0.76rem }
  .at-slot .tag > :global(svg) { width: 1.8rem }
  .at-slot .hints { margin-bottom: 0.1rem; font-size: 0.8rem; line-height: 1.2 }
  .at-slot footer button { padding-inline: 0.4rem; font-size: 0.78rem; scroll-margin-inline: 8rem 1rem }
}
