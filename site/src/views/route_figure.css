[data-tone="same"] { --tone: var(--unchanged) }
[data-tone="lost"] { --tone: var(--foreground) }
[data-tone="gained"] { --tone: var(--rerouted) }
[data-tone="bounce"] { --tone: var(--bouncing) }
[data-tone="circle"] { --tone: var(--looping) }
[data-verdict="new"] [data-tone="gained"] { --tone: var(--new) }

/* Trouble on the old host is only background. */
.before [data-tone="bounce"], .before [data-tone="circle"] { --tone: var(--unchanged) }

.figure {
  display: grid;
  grid-template-columns: minmax(0, 1fr);
  gap: 0.4rem;
  padding-block: 0.9rem;
  border-block-end: 1px solid var(--border);
  break-inside: avoid;
}

.faded ul, .faded .note { opacity: 0.6 }

h3 { font: 700 1.25rem/24px var(--font-heading); overflow-wrap: anywhere }
h3.long { font-size: 0.95rem }
header p { color: var(--muted-foreground); font-size: 0.75rem }
header .kicker { margin-inline-end: 0.2rem; color: var(--verdict); font-size: 0.68rem }
footer { display: flex; flex-wrap: wrap; align-items: start; gap: 0.35rem }
footer :global(small) { line-height: 1.75rem }

.heads { display: none }
.side-title { color: var(--muted-foreground); font-size: 0.65rem }

ul { display: grid; grid-template-columns: minmax(0, 1fr); margin: 0; padding: 0; list-style: none }
li { display: grid; grid-template: 100% / 58% 42%; margin: 0; color: var(--tone) }
i { font: italic 0.78rem/1.1 var(--font-heading) }

.wire { position: relative }
.wire svg { position: absolute; width: 100%; height: 100%; overflow: visible; pointer-events: none }
.wire path { fill: none; stroke: var(--tone); vector-effect: non-scaling-stroke }
li.fold path { stroke-dasharray: 2 3 }

.stop {
  position: absolute;
  z-index: 1;
  display: grid;
  grid-template: 1fr 1fr / minmax(0, 1fr);
  gap: 8px;
  width: 39%;
  height: 100%;
  margin-inline-start: -19.5%;
  color: var(--muted-foreground);
  text-align: center;
}

.stop span { color: var(--foreground); font-size: 0.78rem; line-height: 16px }
.stop span, .stop i, .landing > * { direction: ltr; overflow: hidden; text-overflow: ellipsis; white-space: nowrap }

.stop::before, .landing::before {
  content: "";
  position: absolute;
  inset: 0;
  box-sizing: border-box;
  width: 7px;
  height: 7px;
  margin: auto;
  border: 1px solid var(--tone);
  border-radius: 50%;
  background: var(--background);
}

.stop.fold::before { background: var(--tone); box-shadow: -10px 0 var(--tone), 10px 0 var(--tone); scale: 0.7 }

.landing {
  position: relative;
  display: flex;
  flex-direction: column;
  align-items: start;
  justify-content: center;
  padding-inline-start: 16px;
}

.landing > * { flex: none; max-width: 100%; line-height: 1.2 }
.landing b {
  display: -webkit-box;
  -webkit-box-orient: vertical;
  -webkit-line-clamp: 2;
  font-size: 0.85rem;
  line-height: 1.08;
  white-space: normal;
  overflow-wrap: anywhere;
}

.landing::before { width: 9px; height: 9px; margin-inline-start: 0; background: var(--tone) }

/* Each kind of ending has its own shape, so that none is told by color alone. */
[data-tone="lost"] .landing::before { background: var(--background) }
[data-tone="gained"] .landing::before { outline: 1px solid var(--tone); outline-offset: 2px }
[data-tone="bounce"] .landing::before { width: 3px; height: 18px; border-radius: 0 }
[data-tone="circle"] .landing::before { width: 13px; height: 13px; border: 4px double; background: none }

.note {
  margin-block-start: 0.4rem;
  padding-inline-start: 0.6rem;
  border-inline-start: 1px solid var(--verdict);
  font: italic 0.95rem/1.3 var(--font-heading);
  overflow-wrap: anywhere;
}

/* With room, the old host's side is mirrored so that both sides grow out of the address. */
@media (min-width: 60rem) {
  .figure, .heads { display: grid; grid-template-columns: minmax(0, 1fr) 13rem minmax(0, 1fr); column-gap: 0 }
  .figure { grid-template-rows: auto 1fr }
  header { grid-area: 1 / 2; text-align: center }
  footer { grid-area: 2 / 2; justify-content: center }

  h3 { display: flex; align-items: start; gap: 0.5rem; padding-block-start: 10px }
  h3::before, h3::after { content: ""; flex: 1; margin-block-start: 11.5px; border-block-start: 1px solid var(--unchanged) }

  .before { grid-area: 1 / 1 / 3; direction: rtl }
  .before .landing { text-align: right }
  .before svg { scale: -1 1 }
  .after { grid-area: 1 / 3 / 3 }
  .note { margin-inline-start: 12% }
  .side-title { position: absolute; clip-path: inset(50%) }

  .heads { padding-block: 0.5rem; border-block-end: 1px solid var(--foreground) }
  .heads :nth-child(2) { text-align: center }
  .heads :nth-child(3) { text-align: end }
}
