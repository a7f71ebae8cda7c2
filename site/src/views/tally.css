.tally { display: grid; grid-template-columns: repeat(auto-fit, minmax(6rem, 1fr)); gap: 0.75rem }

.count {
  display: flex;
  flex-direction: column;
  align-items: start;
  justify-content: start;
  gap: 0;
  padding: 0.5rem 0.4rem 0.6rem;
  border-block-start: 1px solid currentColor;
  border-radius: 0;
  color: var(--verdict);
}

.count:hover, .count[aria-pressed="true"] { background: color-mix(in oklab, currentColor 9%, transparent) }
.count[aria-pressed="true"] { box-shadow: 0 -2px currentColor }
.count.zero { color: var(--muted-foreground); border-color: var(--border) }
.count b { font: 700 2.1rem/1 var(--font-heading); font-variant-numeric: lining-nums }

/* In a narrow count, the envelopes shrink rather than take more rows. */
.envelopes {
  display: grid;
  grid-template-columns: repeat(var(--columns), minmax(0, 18px));
  gap: 3px;
  width: 100%;
  margin-block-start: 0.4rem;
}

.envelopes svg { width: 100%; height: auto; fill: currentColor; overflow: visible }
.envelopes path { fill: none; stroke: var(--background) }
.envelopes .hollow * { fill: none; stroke: currentColor }

.scale { margin-block-start: 0.25rem; font-size: 0.78rem }
