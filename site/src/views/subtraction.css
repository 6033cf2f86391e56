.scope {
  display: flex;
  flex-wrap: wrap;
  align-items: center;
  gap: 0.25rem 0.75rem;
  margin-bottom: 0.5rem;
}

label {
  font-size: 0.85rem;
  font-weight: 400;
}

.sum {
  display: grid;
  grid-template-columns: repeat(2, minmax(0, 1fr) 1.5rem) minmax(0, 1fr);
}

figure {
  display: grid;
  align-content: start;
  gap: 0.25rem;
  margin: 0;
}

.plate {
  position: relative;
  overflow: hidden;
  border: 1px solid var(--hairline);
  border-radius: 4px;
}

.blank {
  position: absolute;
  inset: 0;
  display: grid;
  place-items: center;
  color: var(--muted-foreground);
  font-size: 0.8rem;
  font-style: italic;
}

.sign {
  align-self: center;
  padding-bottom: 1.5rem;
  color: var(--muted-foreground);
  font-size: 1.3rem;
  text-align: center;
}

figcaption {
  margin: 0;
  color: var(--muted-foreground);
  font-size: 0.8rem;
  text-align: center;
}

strong { font-weight: 500 }

.circled { color: var(--circled) }

.rejected { color: var(--rejected) }

@media (width < 44rem) {
  .sum { grid-template-columns: repeat(2, minmax(0, 1fr) 1rem) minmax(0, 1fr) }

  .sign { padding-bottom: 2.75rem }

  .blank { font-size: 0.7rem }
}
