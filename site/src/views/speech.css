.speech {
  display: grid;
  grid-template-columns: var(--speaker-size, 3.9rem) 1fr;
  align-items: center;
  gap: 0.8rem;
}

.face {
  overflow: hidden;
  border: 2px solid var(--paper);
  border-radius: 50%;
}

p {
  color: var(--paper);
  font: italic 1.12rem / 1.25 var(--font-heading);
}
