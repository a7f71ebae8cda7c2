.changes { display: grid; grid-template-columns: minmax(0, 1fr); gap: 1.25rem }
.changes :global(.instruction) { white-space: normal; overflow-wrap: anywhere }
