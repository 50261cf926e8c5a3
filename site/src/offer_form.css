.portion { display: grid; grid-template-columns: minmax(0, 1fr) 7.5rem; gap: 0.75rem }

/* A class's name may need the whole width. */
@media (width < 30rem) {
  .portion { grid-template-columns: minmax(0, 1fr) }
}
