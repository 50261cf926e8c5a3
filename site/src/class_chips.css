.class-chips { display: grid; grid-template-columns: repeat(6, 1fr); gap: 0.5rem; margin-bottom: 1rem }

button {
  display: grid;
  justify-content: start;
  align-content: space-between;
  gap: 0.1rem;
  width: auto;
  padding: 0.5rem 0.75rem;
  border: 1px solid var(--border);
  border-radius: var(--radius);
  outline-offset: -2px;
  background: var(--card);
  text-align: start;
  white-space: nowrap;
}

button:hover, button[aria-pressed=true] { border-color: var(--class-color) }
button[aria-pressed=true] { background: color-mix(in srgb, var(--class-color) 14%, var(--card)) }

@media (width < 56rem) {
  .class-chips { grid-template-columns: repeat(3, 1fr); gap: 0.35rem; overflow-x: auto }
  button { padding: 0.35rem 0.5rem; font-size: 0.8rem }
}
