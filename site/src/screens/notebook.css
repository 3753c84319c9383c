.notebook { gap: 0; padding: 0.7rem 0.7rem 0.3rem 1rem }
hgroup { margin-bottom: 0.3rem }
hgroup p { color: var(--faded-ink); font-size: 0.78rem }

[role="group"] { display: grid; flex: 1; grid-template-columns: 1.1rem repeat(3, 1fr); gap: 0.15rem; padding: 0.15rem 0; border-top: 1px solid #8a543340 }
h3 { color: var(--faded-ink); font-size: 0.72rem; font-style: italic; text-align: center; writing-mode: vertical-rl; rotate: 180deg }

button {
  display: flex;
  flex-direction: column;
  gap: 0;
  align-items: center;
  height: auto;
  padding: 0.2rem 0;
  border: 2.5px solid transparent;
  border-radius: 42% 34% 30% 28% / 40% 46% 26% 30%;
  color: var(--ink);
  font-size: 0.76rem;
  cursor: pointer;
}
button > :global(svg) { flex: 1 0 2.3rem; width: 100%; height: 0 }
button[aria-pressed="true"] { border-color: var(--wrong); background: #fffaf0 }

/* Once one clue in a row is circled, its rivals fade. */
[role="group"]:has([aria-pressed="true"]) [aria-pressed="false"] > :global(svg) { opacity: 0.35 }

/* A button that gets the focus is scrolled out from under the strip of labels. */
@media (width < 60rem) and (height >= calc(72vw + 23rem)) {
  button { scroll-margin-bottom: 15rem }
}
