.domains {
  display: grid;
  grid-template-columns: repeat(auto-fit, minmax(min(22rem, 100%), 1fr));
  gap: 0.75rem 2.5rem;
  margin-block-start: 1.5rem;
}

p { margin-block-start: 0.5rem }
