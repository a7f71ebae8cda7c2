.field { min-width: 0; --code-min-height: var(--field-height, 13rem); --code-max-height: 24rem }
.field header { display: flex; align-items: center; gap: 0.75rem; margin-block-end: 0.4rem }
.row-count { flex: 1 }

.export-drop { display: block; padding: 0; border: 0; text-align: start }
.export-drop:global(.dropping) { outline: 2px dashed var(--ring); outline-offset: 4px }

.problems { margin-block-start: 0.75rem; padding-inline-start: 0.75rem; border-inline-start: 2px solid var(--bouncing) }
.problems ul { margin: 0 0 0.25rem; padding: 0; list-style: none; overflow-wrap: anywhere }
.problems b { color: var(--bouncing) }
