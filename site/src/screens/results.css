ul { display: grid; gap: 0.8rem; margin: 0.3rem 0; padding: 0; list-style: none }
li { display: flex; gap: 0.9rem; align-items: center; margin: 0; --color: #2d7a55; --tilt: -4deg; --delay: 100ms }
li:nth-child(2) { --color: #b8394a; --tilt: 3deg; --delay: 350ms }
li:nth-child(3) { --color: #47558f; --tilt: -2deg; --delay: 600ms }
.detail { color: var(--faded-ink) }

.stamp {
  display: grid;
  flex: none;
  place-items: center;
  width: 3.8rem;
  height: 4.4rem;
  border: 2px dashed #8a543370;
  color: #8a543370;
}
.stamp > :global(svg) { width: 1.9rem; height: 1.9rem }

/* A dotted outline in the paper's color bites perforations out of the edge. */
.won .stamp {
  border: 7px solid white;
  outline: 5px dotted #e6d3ab;
  outline-offset: -3px;
  background: var(--color);
  color: white;
  rotate: var(--tilt);
  animation: stick 250ms var(--delay) ease-in backwards;
}

@keyframes stick { from { opacity: 0; scale: 2 } }
