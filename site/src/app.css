.page { display: grid; gap: 0.8rem; max-width: 80rem; margin: auto; padding: 0.8rem 1.2rem; background: none; outline: none }

header { display: flex; flex-wrap: wrap; gap: 0.5rem 1.2rem; align-items: center; scroll-margin: 1rem }
h1 { color: var(--brass); font-size: 1.45rem; font-style: italic }

.score { display: flex; gap: 1rem; margin-left: auto; color: var(--paper); font-variant-numeric: tabular-nums }
.score span { display: flex; gap: 0.3rem; align-items: center }

.tools { display: flex }

main { display: grid; grid-template-columns: minmax(0, 1fr) 20.5rem; gap: 0.8rem 1rem }

@media (width < 60rem) {
  .page { grid-template-columns: minmax(0, 1fr); max-width: 160dvh; padding: 0.5rem }
  header { justify-content: space-between; gap: 0.3rem }
  h1 { flex: 1 0 65%; font-size: 1.2rem }
  nav { order: 1 }
  nav button { padding-inline: 0.6rem }
  .score { order: 2; flex-direction: column; gap: 0; font-size: 0.78rem }
  main { grid-template-columns: minmax(0, 1fr) }
}

/* A short window has room for just one row above the door. */
@media (width < 60rem) and (height < 36rem) and (orientation: landscape) {
  .page { gap: 0.4rem; max-width: none; padding-top: 0.3rem }
  header { flex-wrap: nowrap; gap: 0.6rem }
  header > * { flex: none }
  header > h1 { flex: 1; max-height: 2.3em; overflow: hidden; font-size: 2.1vw; line-height: 1.15 }
  .tools { order: 3 }
  header :global(.wide-only) { display: none }
  main { justify-self: center; width: min(100%, 160dvh - 1rem) }
}
