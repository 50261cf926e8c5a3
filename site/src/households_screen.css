.household { display: flex; flex-direction: column; gap: 1rem }
.household > header { display: flex; justify-content: space-between; gap: 1rem; margin: 0 }
.household > footer { margin-top: auto }
.people { display: grid; gap: 0.5rem; margin: 0; padding: 0; list-style: none }
.people:empty { display: none }
.people > li { display: flex; align-items: center; gap: 0.6rem }
.name { flex: 1; min-width: 0 }
