.count {
  min-width: 1.15rem;
  padding: 0 0.3rem;
  border-radius: 1rem;
  background: var(--primary);
  color: var(--primary-foreground);
  font-size: 0.72rem;
  font-weight: 600;
  line-height: 1.15rem;
  text-align: center;
}

@media (width < 48rem) {
  nav > a { position: relative }
  .count { position: absolute; top: 0; inset-inline-start: 58% }
}

@media (48rem <= width < 64rem) {
  nav :global(svg) { display: none }
}
