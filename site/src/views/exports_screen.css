.opening, .pair, .renames, .guide {
  display: grid;
  grid-template-columns: repeat(auto-fit, minmax(min(22rem, 100%), 1fr));
  gap: 1.25rem 2.5rem;
}

.opening { align-items: center; margin-block-end: 2rem }
.opening h1 { font-size: clamp(2.4rem, 5.5vw, 4rem); max-width: 9em }
.opening button { margin-block-start: 1rem }

.example { margin-block-end: 2rem; padding: 0.9rem 1.25rem 0; background: color-mix(in oklab, var(--unchanged) 8%, var(--background)) }
.example > p { font: italic 0.95rem var(--font-heading) }
.example :global(.figure) { border: 0 }

.renames { --field-height: 5.5rem; margin-block-start: 1.5rem }
.about { display: grid; align-content: center; gap: 0.5rem }

.go { display: grid; justify-items: center; gap: 0.4rem; margin-block-start: 1.25rem }
.go button { padding: 0.6rem 2rem; font-size: 1rem }

.guide { margin-block-start: 2rem; color: var(--muted-foreground) }
.guide p { margin-block-start: 0.5rem }
.guide dl { display: grid; grid-template-columns: auto 1fr; gap: 0.2rem 1rem; align-content: start }
.guide dt { color: var(--foreground); font-size: inherit; font-weight: 600 }
.guide dd { margin: 0 }
