.set-aside { --gap: 0.5rem }
.set-aside :global(.spelled) { white-space: normal; overflow-wrap: anywhere }
h2 { font: 700 1.5rem var(--font-heading) }
