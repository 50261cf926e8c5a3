.basket { position: sticky; bottom: 1rem; z-index: 2; margin-top: 1rem; padding: 0.75rem 1rem; box-shadow: 0 6px 24px #0003 }
.basket strong { display: block; max-height: 20dvh; overflow-y: auto }
.basket small { display: block; color: var(--destructive) }

/* On a phone, the navigation is along the bottom. */
@media (width < 48rem) {
  .basket { bottom: 4.5rem }
}
