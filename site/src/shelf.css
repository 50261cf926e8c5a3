label { display: flex; align-items: center; gap: 0.75rem; cursor: pointer }
.package { display: block; font-weight: 600 }
.package > .muted { font-weight: 400 }
.facts { font-weight: 400; white-space: normal }
.buttons { display: flex; align-items: center; justify-content: end; gap: 0.25rem }
