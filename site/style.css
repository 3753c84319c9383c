@import "stet/look";

@palette { color: #7a3fa8 }

:root {
  --font-heading: "Iowan Old Style", "Palatino Linotype", Palatino, Georgia, "DejaVu Serif", serif;
  --font-size: 0.94rem;
  --ink: #1c1124;
  --night: #150e22;
  --paper: #f3e6c8;
  --faded-ink: #5f4c44;
  --brass: #e6b450;
  --right: #1f6b3d;
  --wrong: #a82434;
}

/* The whole page scales with the window, so that the picture and the mailbag show together. */
@media (width >= 60rem) {
  html { font-size: clamp(0.82rem, min(2dvh, 1.25vw), 1.5rem) }
}

html, body { background: var(--night) }
dialog { background: #231833 }
h1, h2, h3, p { margin: 0 }
h2, h3 { font-family: var(--font-heading) }

/* Every drawing has the same ink outline, unless a shape says otherwise. */
.inked {
  stroke: var(--ink);
  stroke-width: 2;
  stroke-linecap: round;
  stroke-linejoin: round;
}

/* The frame round each screen's main picture. */
.stage {
  position: relative;
  container-type: inline-size;
  width: 100%;
  aspect-ratio: 1000 / 580;
  overflow: hidden;
  border-radius: 1rem;
  background: var(--ink);
  box-shadow: 0 0 0 1px #ffffff1c, 0 1rem 2rem #0006;
  user-select: none;
  -webkit-user-select: none;
}
.stage > svg:first-child { position: absolute; inset: 0; width: 100%; height: 100% }

/* The sheet beside the picture. */
.paper {
  display: flex;
  flex-direction: column;
  gap: 0.7rem;
  padding: 1rem 1.1rem;
  border-radius: 0.4rem 1rem 1rem 0.4rem;
  background: var(--paper);
  box-shadow: inset 0 0 2.5rem #b98a4a55, inset 5px 0 #8d2f55;
  color: var(--ink);
  color-scheme: light;
}
.paper h2 { font-size: 1.25rem }
.paper > .primary { min-height: 2.6rem; margin-top: auto; font-size: 1rem }

.blinks { animation: blink 4.5s infinite }
@keyframes blink { 0%, 94%, 100% { transform: none } 97% { transform: scaleY(0.1) } }

@media (prefers-reduced-motion: reduce) {
  *, ::before { animation: none !important }
}
