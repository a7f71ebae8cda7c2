#sheet { max-width: 80rem; margin-inline: auto; padding: 0 clamp(1rem, 3vw, 2.5rem) 4rem }

.masthead {
  display: flex;
  flex-wrap: wrap;
  align-items: center;
  gap: 0.25rem clamp(0.25rem, 6vw - 1.25rem, 2.5rem);
  margin-block-end: 2rem;
  padding-block: 0.75rem 0.5rem;
  border-block-end: 3px double var(--foreground);
  background: var(--background);
}

@media screen and (min-width: 60rem) {
  .masthead { position: sticky; top: 0; z-index: 3; height: var(--masthead-height) }
}

.nameplate { font: italic 700 clamp(1.2rem, 4vw, 1.5rem) var(--font-heading) }
.screens { margin: 0; border: 0; box-shadow: none }
.tools { display: flex; align-items: center; gap: 0.25rem; margin-inline-start: auto }

@media (max-width: 44rem) {
  .screens { order: 1; width: 100% }
}
