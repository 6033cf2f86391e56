#strip-bench {
  display: grid;
  grid-template-columns: minmax(0, 1fr);
  gap: 0.4rem;
}

.sending {
  display: flex;
  flex-wrap: wrap;
  align-items: center;
  gap: 0 0.75rem;
}

.sent {
  margin-left: auto;
  border: 0;
}

p { font-size: 0.85rem }

.answer {
  --speaker-size: 2.6rem;

  display: grid;
  gap: 0.4rem;
  padding: 0;
}

.strip {
  display: grid;
  grid-template-columns: repeat(4, minmax(0, 7.5rem));
  justify-content: space-evenly;
  gap: 4px;
  margin: 0;
  padding: 6px 4px 3px;
  border-radius: 3px;
  background: #070505;
  list-style: none;
}

li {
  position: relative;
  display: grid;
  align-content: start;
  margin: 0;
  color: var(--amber);
  font-size: 0.72rem;
  line-height: 1.25;
  text-align: center;
}

li > :global(canvas) { margin-bottom: 3px }

/* Sending scrolls the bench into view, and this leaves room for it to grow as she answers. */
@media (width < 44rem) {
  #strip-bench { scroll-margin-block: 0.5rem 4.5rem }
}
