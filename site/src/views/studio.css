.studio {
  --row-columns: 7.4rem minmax(0, 1fr) 4.5rem;

  display: flex;
  flex-direction: column;
}

.chair {
  display: grid;
  grid-template-columns: minmax(0, 42fr) 58fr;
  gap: 0.5rem 1rem;
  padding-bottom: 0.6rem;
}

.going-by { grid-column: 1 / -1 }

.mirror {
  position: relative;
  align-self: start;
}

.mirror button {
  position: absolute;
  right: 8px;
  bottom: 8px;
  background: rgb(21 16 14 / 0.75);
}

.headings {
  display: grid;
  grid-template-columns: var(--row-columns);
  gap: 0.75rem;
  color: var(--muted-foreground);
  font-size: 0.72rem;
  letter-spacing: 0.08em;
  text-transform: uppercase;
}

.headings span + span { text-align: center }

ul {
  display: grid;
  flex: 1;
  margin: 0;
  padding: 0;
  list-style: none;
}

footer {
  display: flex;
  padding-top: 0.35rem;
  border-top: 1px solid var(--hairline);
}

footer .end { margin-left: auto }

/* In one column the sitter stays in sight while the sliders scroll beneath. */
@media (width < 68rem) {
  .chair { grid-template-columns: minmax(0, min(38%, 11rem)) 1fr }
}

@media (width < 68rem) and (height > 36rem) {
  .chair {
    position: sticky;
    z-index: 2;
    top: 0;
    padding-top: 0.5rem;
    background: var(--panel);
  }

  ul :global(input) { scroll-margin-top: 14.25rem }

  .studio:has(.going-by) ul :global(input) { scroll-margin-top: 17.25rem }
}

@media (width < 36rem) {
  .studio { --row-columns: 6.2rem minmax(0, 1fr) 3.75rem }
}
