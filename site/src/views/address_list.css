section { margin-block-start: 2rem; outline: none; scroll-margin-block-start: calc(var(--masthead-height) + 1rem) }
header { display: flex; flex-wrap: wrap; align-items: center; gap: 0.5rem 1rem; margin-block-end: 0.5rem }
h2 { font: 700 1.5rem var(--font-heading); overflow-wrap: anywhere }
header label { width: auto; margin: 0; color: var(--muted-foreground); font-weight: 400 }
input[type="search"] { width: 100% }

@media (min-width: 44rem) {
  input[type="search"] { width: 20rem; margin-inline-start: auto }
}

section :global(.heads) { position: sticky; top: var(--masthead-height); z-index: 2; background: var(--background) }

.nothing { padding: 2.5rem 1rem; font: italic 1.1rem var(--font-heading); text-align: center }
.pages { justify-content: center; margin-block-start: 1rem }
