.street-sign {
  position: absolute;
  top: 2.4cqw;
  left: 2.4cqw;
  padding: 0.25em 0.8em;
  border: 3px double var(--paper);
  border-radius: 0.4em;
  background: #1d4a44;
  color: var(--paper);
  font-size: max(0.85rem, 2.2cqw);
  rotate: -2deg;
}

.houses { position: absolute; inset: auto 1.5% 1.4cqw; display: flex; align-items: end; justify-content: center }

.house { display: grid; flex: 0 1 25%; gap: 0.5cqw; justify-items: center; min-width: 0; padding: 0; background: none; cursor: pointer }
.house > :global(svg) { width: 100%; height: auto; overflow: visible; transform-origin: bottom; transition: scale 150ms, filter 150ms }
.house:is(:hover, :focus-visible) > :global(svg) { scale: 1.03; filter: brightness(1.2) }

.plate {
  padding: 0.1em 0.6em;
  border-radius: 0.3em;
  background: var(--brass);
  color: var(--ink);
  font: 700 max(0.65rem, 1.7cqw) var(--font-heading);
  white-space: nowrap;
}

.noted {
  z-index: 1;
  display: flex;
  flex-wrap: wrap;
  gap: 0.4cqw;
  justify-content: center;
  max-width: 90%;
  margin-bottom: -3.5cqw;
  padding: 0.5cqw;
  border-radius: 0.8cqw;
  background: var(--paper);
  box-shadow: 0 2px 6px #0008;
}
.noted > :global(svg) { width: 3.8cqw; height: 3.6cqw }

.news { font-size: 0.85rem; line-height: 1.3 }
.news b { color: var(--wrong) }
.steps { display: grid; gap: 0.5rem; margin: 0; padding-left: 1.3rem; list-style: decimal }
.steps li::marker { color: var(--wrong); font: 700 1em var(--font-heading) }
.bonus { color: var(--faded-ink); font-size: 0.85rem; font-style: italic }
