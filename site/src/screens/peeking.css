.peeking > svg:first-child { cursor: crosshair; touch-action: none }

/* The porch is dark at its edges, and flushes red while the slot growls. */
.peeking::before {
  content: "";
  position: absolute;
  inset: 0;
  z-index: 1;
  pointer-events: none;
  box-shadow: inset 0 0 12cqw 1cqw #0c0716d0;
  transition: box-shadow 200ms;
}
.mood-growling::before { box-shadow: inset 0 0 12cqw 2cqw #d8263ac0 }
.mood-growling > svg:first-child { animation: rumble 90ms linear infinite alternate }
.snapped > svg:first-child { animation: jolt 300ms ease-out }

.directions {
  position: absolute;
  inset: 2cqw 2cqw auto;
  z-index: 2;
  color: var(--paper);
  font-size: max(0.72rem, 1.65cqw);
  text-align: center;
  text-shadow: 0 1px 3px black;
  pointer-events: none;
  transition: opacity 150ms;
}
.faded { opacity: 0 }
.for-mouse { display: block }
.for-touch { display: none }
.for-dark { color: #ffd95e }

@media (pointer: coarse) {
  .for-mouse { display: none }
  .for-touch { display: block }
}

/* In a short window, the picture is cropped to leave room for the clock and the row of doors. */
@media (orientation: landscape) {
  .stage.peeking { max-height: calc(100dvh - 3.8rem) }
}

/* On a phone, the picture is cropped to the slot and stays put while the notebook scrolls. */
@media (width < 60rem) and (orientation: portrait) {
  .stage.peeking { position: sticky; top: 0; z-index: 3; aspect-ratio: 810 / 580 }

  /* A button that gets the focus is scrolled out from under it. */
  .peeking ~ :global(* button) { scroll-margin-top: calc(100vw * 580 / 810) }
}

.gauge, .caption, .lean { position: absolute; z-index: 2; bottom: 2cqw }
.gauge { left: 2cqw; width: max(3rem, 9cqw); border-radius: 0.6rem; background: #0c0716a0; pointer-events: none }
.lean { right: 2cqw; touch-action: none }
.lean[aria-pressed="true"] { background: var(--brass); color: var(--ink) }

.caption {
  left: 50%;
  translate: -50%;
  padding: 0.3em 0.9em;
  border-radius: 2em;
  background: #0c0716a0;
  font: italic 1.05rem var(--font-heading);
  white-space: nowrap;
  pointer-events: none;
}
.peeking:not(.mood-calm) .caption {
  bottom: max(12%, 2cqw + 3.4rem);  /* This keeps it above the button that she leans with. */
  rotate: -3deg;
  background: var(--paper);
  color: var(--ink);
  font: 700 max(1.1rem, 3.4cqw) var(--font-heading);
}

/* The slot is still open, so the warning goes above it. At full lean, its top is 73 of the picture's
   1000 by 580 units above the middle. The 2.5em is the warning's own height, with its tilt. */
.peeking.mood-growling .caption {
  top: max(0.4em, 50% - max(7.3cqw, 12.6%) - 2.5em);
  bottom: auto;
  background: #b81f33;
  color: white;
}

@container (width < 34rem) {
  .mood-calm .caption { left: 3.6rem; right: 10.5rem; translate: none; padding-inline: 0.2em; background: none; font-size: 0.85rem; white-space: normal }
}

@keyframes rumble { from { transform: translate(-2px, 1px) scale(1.01) } to { transform: translate(2px, -1px) scale(1.01) } }
@keyframes jolt { from { transform: scale(1.12) rotate(1deg) } }
