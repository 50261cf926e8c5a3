.headline { display: flex; flex-wrap: wrap; align-items: center; justify-content: space-between; gap: 1rem 3rem }
.headline > .stack { flex: 1 1 18rem; max-width: 34rem }
.headline h1 { font-size: clamp(2.4rem, 6vw, 3.4rem); line-height: 1.05 }
.household { color: var(--primary-text); font-weight: 600; letter-spacing: 0.06em; text-transform: uppercase }
.directions { display: flex; gap: 0.5rem; white-space: pre-line }
.directions :global(svg) { flex: none; margin-top: 0.2rem }

.balances { display: grid; grid-template-columns: repeat(3, minmax(0, 1fr)); gap: 1rem }
.balance { display: flex; flex-direction: column; gap: 0.55rem }
.balance h2 { font-size: 1rem }
.sums { display: flex; flex-wrap: wrap; gap: 0 0.9rem; margin: 0; font-size: 0.85rem }
.sums > div { display: flex; gap: 0.3rem }
.sums dd { margin: 0 }
.fitting { margin-top: auto; font-size: 0.9rem }

.gauge { height: 0.5rem; overflow: hidden; border-radius: 1rem; background: color-mix(in srgb, var(--class-color) 16%, transparent) }
.gauge > div { height: 100%; background: var(--class-color); transition: width 0.4s }

@media (width < 48rem) {
  .balances { grid-template-columns: repeat(2, minmax(0, 1fr)); gap: 0.6rem }
  .balance { padding: 0.8rem }
  .balance .figure { font-size: 1.35rem }
}
