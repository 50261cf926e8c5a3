.sides { display: grid; grid-template-columns: repeat(2, minmax(0, 1fr)); gap: 0.5rem }

.trade-side {
  display: grid;
  grid-row: span 3;
  grid-template-rows: subgrid;
  gap: 0.25rem;
  padding: 0.75rem;
  border-radius: var(--radius);
  background: color-mix(in srgb, var(--class-color) 11%, transparent);
}

.outcome { text-transform: capitalize }
