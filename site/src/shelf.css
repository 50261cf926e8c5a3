.package { font-weight: 600 }
.package > .muted { font-weight: 400 }
.buttons { display: flex; align-items: center; justify-content: end; gap: 0.25rem }
