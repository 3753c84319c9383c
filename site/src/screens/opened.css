/* The doorway's shadow is the front of the house. Without animation, the door is already gone. */
.doorway {
  position: absolute;
  inset: 7% 31% 0;
  border-radius: 19cqw 19cqw 0 0;
  box-shadow: 0 0 0 0.4cqw var(--ink), 0 0 0 2.4cqw #8a8098, 0 0 0 2.8cqw var(--ink), 0 0 0 60cqw currentColor;
  perspective: 120cqw;
  opacity: 0;
  pointer-events: none;
  animation: step-inside 2.3s ease-in;
}

.leaf {
  display: grid;
  height: 100%;
  overflow: hidden;
  border-radius: inherit;
  transform-origin: left;
  animation: swing 1.2s 0.45s ease-in-out forwards;
}
.leaf svg { width: 100%; height: 100% }

@keyframes swing { to { transform: rotateY(100deg); filter: brightness(0.5) } }
@keyframes step-inside { 0%, 62% { opacity: 1; scale: 1 } 100% { opacity: 1; scale: 3 } }

header { display: flex; flex-wrap: wrap; gap: 0.5rem; align-items: center }
header h2 { flex: 1 0 min-content }
header button { min-width: 8em }  /* This keeps it still when its words change. */

.verdict { display: grid; gap: 0.8rem; justify-items: start }
q { font: italic 1.05rem / 1.35 var(--font-heading) }

.postmark {
  padding: 0.1em 0.6em;
  border: 4px double;
  border-radius: 0.3em;
  color: var(--right);
  font: 700 1.2rem var(--font-heading);
  letter-spacing: 0.08em;
  rotate: -4deg;
  animation: thump 250ms 1.3s ease-in backwards;
}
.postmark.wrong { color: var(--wrong) }

.quirks { margin: 0; padding: 0; list-style: none }
.quirks li { display: flex; gap: 0.7rem; align-items: center; margin: 0; padding: 0.15rem 0; border-top: 1px solid #8a543340 }
.quirks li > :global(svg) { width: 2.8rem; height: clamp(1.6rem, 4.6dvh, 3rem) }

/* The sheet mustn't give anything away before the door is open. */
h2, q, .quirks { animation: appear 400ms 1.2s backwards }

@keyframes appear { from { opacity: 0 } }
@keyframes thump { from { opacity: 0; scale: 2.2 } }
