.orders {
  display: grid;
  grid-template-rows: 1fr;
  gap: 0.4rem;
}

p {
  font-size: 0.85rem;
  line-height: 1.4;
}

.jiggling:not(.warning) { color: var(--muted-foreground) }

.roll {
  display: inline-flex;
  gap: 2px;
  margin-right: 0.5rem;
}

.roll i {
  width: 9px;
  height: 11px;
  border-radius: 1px;
  background: var(--hairline);
}

.roll i.unused { background: var(--amber) }

.strips .roll i.unused { background: var(--paper) }

@media (forced-colors: active) {
  .roll i { border: 1px solid CanvasText }

  .roll i.unused, .strips .roll i.unused { background: CanvasText }
}
