.package { font-weight: 600 }
.package > .muted { font-weight: 400 }
.buttons { display: flex; align-items: center; justify-content: end; gap: 0.25rem }

@media (width < 48rem) {
  .package { display: block }
  .facts { font-weight: 400; white-space: normal }
}
