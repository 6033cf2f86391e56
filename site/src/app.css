.page {
  display: grid;
  gap: 0.75rem;
  max-width: 96rem;
  margin-inline: auto;
  padding: 0.75rem 1rem;
}

header {
  display: flex;
  flex-wrap: wrap;
  align-items: center;
  gap: 0.35rem 0.6rem;
}

h1 {
  margin-right: 0.6rem;
  font-size: 1.6rem;
}

h1 em { color: var(--amber) }

.terms {
  flex: 1 1 18rem;
  color: var(--muted-foreground);
  font-size: 0.85rem;
}

.terms strong {
  color: var(--paper);
  font-weight: 500;
}

main, .benches {
  display: grid;
  grid-template-columns: minmax(0, 1fr);
  gap: 0.75rem;
}

@media (width >= 68rem) {
  .benches {
    grid-template-columns: minmax(27rem, 35fr) minmax(0, 65fr);
    grid-template-rows: auto 1fr;
  }

  .benches > :global(.studio) { grid-area: 1 / 1 / 3 }
}

@media (width < 36rem) {
  .page { padding-inline: 0.5rem }

  h1 { font-size: 1.35rem }
}
