.panel {
  display: grid;
  grid-template-columns: minmax(0, 1fr) 24%;
  gap: 1.25rem;
}

.work {
  display: grid;
  align-content: start;
  gap: 0.5rem;
}

header {
  display: flex;
  flex-wrap: wrap;
  align-items: baseline;
  gap: 0 0.75rem;
}

header p { font-size: 0.85rem }

.baths { margin: -0.5rem 0 0 auto }

.bath { padding: 0 }

.tip {
  display: grid;
  grid-template-columns: auto 1fr;
  align-items: center;
  gap: 0.4rem;
  min-height: 2.4em;
  margin-top: 0.25rem;
  color: var(--amber);
  font-size: 0.85rem;
  line-height: 1.2;
}

@media (width < 44rem) {
  .panel { grid-template-columns: minmax(0, 1fr) }

  .panel > :global(.tray) {
    justify-self: center;
    width: 15rem;
  }
}
