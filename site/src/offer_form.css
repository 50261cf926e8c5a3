.portion { display: grid; grid-template-columns: minmax(0, 1fr) 7.5rem; gap: 0.75rem }
