.welcome {
  display: grid;
  grid-template-columns: repeat(auto-fit, minmax(min(22rem, 100%), 1fr));
  gap: 2rem 4rem;
  align-content: center;
  align-items: center;
  max-width: 62rem;
  min-height: 100dvh;
  margin-inline: auto;
  padding: 1.5rem;
}

h1 { font-size: clamp(1.9rem, 5vw, 2.7rem); text-align: center }
.pitch { color: var(--muted-foreground); font-size: 1.1rem; text-align: center }
