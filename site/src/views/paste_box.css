.field { min-width: 0; --code-min-height: var(--field-height, 13rem); --code-max-height: 24rem }
.row-count { flex: 1 }

.problems { margin-block-start: 0.75rem; padding-inline-start: 0.75rem; border-inline-start: 2px solid var(--bouncing) }
.problems ul { margin: 0 0 0.25rem; padding: 0; list-style: none; overflow-wrap: anywhere }
.problems b { color: var(--bouncing) }
