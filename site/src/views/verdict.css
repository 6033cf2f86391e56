.panel {
  display: grid;
  grid-template-columns: 1fr 1fr;
  align-items: center;
  gap: 1.25rem 2.5rem;
  padding: 1.5rem 2rem;
  outline: none;
}

.prints {
  display: grid;
  grid-template-columns: 1fr 1fr;
  gap: 1.25rem;
}

figure { margin: 0 }

.yours { rotate: -2deg }

.hers { rotate: 1.5deg }

.photo { padding: 4% 4% 0 }

.photo p {
  padding-block: 0.6em;
  color: #2b211d;
  font: italic clamp(0.9rem, 1.6vw, 1.25rem) / 1.2 var(--font-heading);
  text-align: center;
}

.marks {
  display: grid;
  gap: 0.7rem;
}

h2 { line-height: 1 }

h2 strong {
  color: var(--amber);
  font-size: 3.4rem;
  font-weight: 500;
}

ul {
  margin: 0;
  padding: 0;
  list-style: none;
}

li {
  display: grid;
  grid-template-columns: 1fr 22% 2.6rem;
  align-items: center;
  gap: 0.6rem;
  margin: 0;
  padding-block: 0.35rem;
  border-top: 1px solid var(--hairline);
  line-height: 1.25;
}

li strong { display: block }

li strong::first-letter { text-transform: uppercase }

small { color: var(--muted-foreground) }

.number { text-align: right }

.ignored { font-size: 0.85rem }

footer {
  display: flex;
  flex-wrap: wrap;
  gap: 0.5rem;
}

/* The prints come up slowly, as they would in the developing tray. */
@media (prefers-reduced-motion: no-preference) {
  .yours :global(canvas) { animation: develop 1.2s ease-out backwards }

  .hers :global(canvas) { animation: develop 2.2s 0.6s ease-in-out backwards }
}

@keyframes develop {
  from {
    opacity: 0;
    filter: sepia(1) blur(4px);
  }
}

@media (width < 56rem) {
  .panel {
    grid-template-columns: minmax(0, 1fr);
    padding: 1.25rem 1rem;
  }
}
