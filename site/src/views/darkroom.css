.panel {
  display: grid;
  grid-template-columns: minmax(0, 1fr) 24%;
  gap: 1.25rem;
}

.work {
  display: grid;
  align-content: start;
  gap: 0.5rem;
}

header {
  display: flex;
  flex-wrap: wrap;
  align-items: baseline;
  gap: 0 0.75rem;
}

header p { font-size: 0.85rem }

.baths { margin: -0.5rem 0 0 auto }

.bath { padding: 0 }

@media (width < 44rem) {
  .panel { grid-template-columns: minmax(0, 1fr) }

  .panel > :global(.tray) {
    justify-self: center;
    width: 15rem;
  }
}
