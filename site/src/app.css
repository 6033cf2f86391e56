.page {
  display: grid;
  gap: 0.75rem;
  max-width: 96rem;
  margin-inline: auto;
  padding: 0.75rem 1rem;
}

header {
  display: flex;
  flex-wrap: wrap;
  align-items: center;
  gap: 0.25rem 1rem;
}

h1 { font-size: 1.6rem }

h1 em { color: var(--amber) }

main {
  display: grid;
  grid-template-columns: minmax(27rem, 35fr) 65fr;
  align-items: start;
  gap: 0.75rem;
}

.bench {
  display: grid;
  gap: 0.75rem;
  min-width: 0;
}

@media (width < 68rem) {
  main { grid-template-columns: minmax(0, 1fr) }
}

@media (width < 36rem) {
  .page { padding-inline: 0.5rem }

  h1 { font-size: 1.35rem }
}
