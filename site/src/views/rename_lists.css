section { --gap: 0.5rem }
.idle :global(.why) { white-space: normal; overflow-wrap: anywhere }
h2 { font: 700 1.5rem var(--font-heading) }
