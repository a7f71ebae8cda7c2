.file-zone { display: block; padding: 0; border: 0; text-align: start }
.file-zone:global(.dropping) { outline: 2px dashed var(--ring); outline-offset: 4px }
.file-zone header { display: flex; align-items: center; gap: 0.75rem; margin-block-end: 0.4rem }
