.panel { padding-block: 0.5rem 0.75rem }

header {
  display: flex;
  flex-wrap: wrap;
  align-items: center;
  gap: 0 1rem;
  padding-bottom: 0.5rem;
}

header > :global(.speech) { flex: 1 1 18rem }

.picker { border: 0 }

.film { padding: 0 }

.frames {
  display: grid;
  grid-template-columns: repeat(8, minmax(0, 1fr));
  margin: 0;
  padding: 6px 4px 0;
  border-radius: 3px;
  background: #070505;
  list-style: none;
}

li {
  position: relative;
  margin: 0;
  padding-inline: 3px;
}

/* The film's edge has the frame's number, and a row of sprocket holes. */
.edge {
  display: block;
  padding-left: 2px;
  background: repeating-linear-gradient(90deg, #3a2f2a 0 6px, transparent 6px 13px) right / calc(100% - 20px) 5px no-repeat;
  color: var(--amber);
  font: 0.62rem / 14px ui-monospace, monospace;
}

li :global(canvas) { transition: filter 0.5s }

.frames:not(.fresh) .rejected :global(canvas) { filter: var(--dimming, sepia(0.45) brightness(0.72)) }

/* Dimming hides a blush, so the pointer lifts it from one frame, and the keyboard from the sheet. */
.rejected:hover, .film:focus-visible { --dimming: none }

@media (prefers-reduced-motion: no-preference) {
  .fresh { animation: develop 0.5s ease-out }
}

@keyframes develop {
  from { filter: brightness(2.2) contrast(0.4) }
}

@media (width < 44rem) {
  .frames { grid-template-columns: repeat(6, minmax(0, 1fr)) }

  li { padding-inline: 1.5px }

  /* This leaves room for three lines, so the page doesn't jump as she talks. */
  header > :global(.speech) { min-height: 4.25rem }
}
