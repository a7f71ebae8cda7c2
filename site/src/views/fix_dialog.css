.fix { width: min(76rem, 100vw - 1rem); max-width: none; max-height: 90dvh; margin-block-start: 5dvh; background: var(--background) }
header { display: flex; align-items: start; justify-content: space-between; gap: 1rem; margin: 0 }
header + p { margin: 0 0 1rem }
h2 { font: 700 1.6rem var(--font-heading); overflow-wrap: anywhere }
h3 { margin-block-end: 0.6rem }

.ways { display: grid; grid-template-columns: repeat(auto-fit, minmax(min(22rem, 100%), 1fr)); gap: 1.5rem 3rem }

ul { margin: 0; padding: 0; list-style: none }
li { display: flex; align-items: center; justify-content: space-between; gap: 1rem; margin: 0; padding-block: 0.7rem }
li + li { border-block-start: 1px solid var(--border) }
li b { font: 700 1.1rem var(--font-heading); overflow-wrap: anywhere }
li button { flex: none }
