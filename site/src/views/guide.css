#guide {
  display: grid;
  grid-template-columns: repeat(auto-fit, minmax(13.5rem, 1fr));
  gap: 1.5rem 2.5rem;
  padding: 1rem clamp(0.75rem, 3vw, 1.4rem);
}

h2 { margin-bottom: 0.5rem; font-family: var(--font-heading); font-size: 1.2rem }
p { margin: 0.6rem 0 0; color: var(--muted-foreground) }
