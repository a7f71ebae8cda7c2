.front { display: grid; grid-template-columns: minmax(0, 1fr); gap: 1.75rem 3rem; align-items: start }

@media (min-width: 60rem) {
  .front { grid-template-columns: minmax(0, 1fr) 20rem }
}

.headline { display: grid; gap: 0.65rem; margin-block-end: 1.5rem }
.headline h1 span { color: var(--verdict) }
.scope { overflow-wrap: anywhere }
.already-broken button { text-align: start; white-space: normal }
