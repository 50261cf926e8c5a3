.order { display: flex; align-items: center; gap: 1rem; color: inherit; text-decoration: none }
.order:hover { border-color: var(--primary) }
.order > :first-child { flex: 1; min-width: 0; margin: 0 }
