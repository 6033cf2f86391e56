.pairs {
  --square: 21px;

  display: flex;
  flex-wrap: wrap;
  gap: 0.75rem 0.5rem;
}

/* The names run down the diagonal, where each one labels both its row and its column. */
.map {
  display: grid;
  align-content: start;
  gap: 2px;
}

.line {
  display: flex;
  align-items: center;
  gap: 2px;
  height: var(--square);
  color: var(--muted-foreground);
  font-size: 0.75rem;
  white-space: nowrap;
}

.line span { padding-left: 3px }

.line .open { color: var(--amber) }

input {
  display: grid;
  flex: none;
  place-content: center;
  width: var(--square);
  height: var(--square);
  margin: 0;
  border: 1px solid #54463f;
  border-radius: 3px;
  appearance: none;
  background-image: none;
  box-shadow: none;
  color: var(--paper);
  font-size: 0.8rem;
  font-weight: 700;
  cursor: pointer;
}

input[data-state=untested] {
  border: 1px dashed #54463f;
  background-image: linear-gradient(135deg, transparent 47%, #54463f 47% 53%, transparent 53%);
}

input::before { content: none }

input[data-state=hunch]::after { content: "?" }

input[data-state=clear]::after { content: "!" }

input:checked { box-shadow: 0 0 0 2px var(--amber) }

.detail {
  display: grid;
  flex: 1 1 18rem;
  align-content: start;
  gap: 0.4rem;
}

p {
  min-height: 2.6em;
  font-size: 0.85rem;
  line-height: 1.3;
}

.corners {
  display: grid;
  grid-template-columns: 1fr 1fr;
  gap: 5px;
}

button {
  display: grid;
  grid-template-columns: 42% 1fr;
  align-items: center;
  gap: 6px;
  padding: 4px;
  border: 1px solid var(--hairline);
  border-radius: 5px;
  font-size: 0.8rem;
  line-height: 1.15;
  text-align: left;
  white-space: normal;
}

button:disabled { opacity: 1 }

button:enabled:hover, button:focus-visible { background: var(--hairline) }

button.favorite { border-color: var(--circled) }

button > span {
  display: grid;
  gap: 3px;
}

small {
  color: var(--muted-foreground);
  font-size: 0.7rem;
  line-height: 1.15;
}

@media (width < 44rem) {
  .pairs { --square: min(7.2vw, 32px) }
}

@media (forced-colors: active) {
  /* This has to beat the glow, which is in the square's own style. */
  input:checked {
    forced-color-adjust: none;
    border-color: Highlight;
    outline-color: CanvasText;
    background: Highlight !important;
    box-shadow: none;
    color: HighlightText;
  }

  button.favorite {
    padding: 2px;
    border: 3px solid Highlight;
  }
}
