.tray {
  display: grid;
  align-content: start;
  gap: 0.35rem;
}

figure { margin: 0 }

figcaption {
  margin: 2px 0 -1px;
  color: #2b211d;
  font: italic 0.9rem / 1.2 var(--font-heading);
  text-align: center;
  text-wrap: balance;
}

label {
  display: flex;
  align-items: center;
  gap: 0.6rem;
  color: var(--muted-foreground);
  font-size: 0.8rem;
  font-weight: 400;
}

.slider {
  flex: 1;
  min-width: 0;
}

label span {
  color: var(--paper);
  font-variant-numeric: tabular-nums;
}
