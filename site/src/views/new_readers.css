.new-readers {
  padding: 0.9rem 1.1rem;
  border-block-start: 3px solid var(--rerouted);
  background: color-mix(in oklab, var(--rerouted) 9%, var(--background));
  overflow-wrap: anywhere;
}

.new-readers.quiet { --rerouted: var(--unchanged) }

h2 { margin-block-end: 0.6rem; font: 700 1.35rem/1.15 var(--font-heading) }
ul { margin: 0; padding: 0; list-style: none }
li { margin: 0; padding-block: 0.6rem; border-block-start: 1px solid color-mix(in oklab, var(--rerouted) 25%, transparent) }
button { color: inherit; text-align: start; white-space: normal }
.kicker { margin-inline-start: 0.25rem; color: var(--bouncing) }

.renamed:not(:first-child) { padding-block-start: 0.6rem; border-block-start: 1px solid var(--rerouted) }
.more { display: none }

@media screen {
  /* Five readers never fit, so a list that says that it has more always does. */
  .scrolls { max-height: 18rem; overflow-y: scroll; scrollbar-color: var(--rerouted) transparent }
  .scrolls li { min-height: 4rem }

  .more {
    display: flex;
    align-items: center;
    gap: 0.4rem;
    padding: 0.35rem 0.6rem;
    background: var(--rerouted);
    color: var(--background);
    font-size: 0.8rem;
    font-weight: 700;
  }
}
