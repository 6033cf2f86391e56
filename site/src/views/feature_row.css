li {
  display: grid;
  grid-template-columns: var(--row-columns);
  align-items: center;
  gap: 0 0.75rem;
  margin: 0;
  padding-block: 2px;
  border-top: 1px solid var(--hairline);
  line-height: 1.2;
}

.name { display: grid }

.lean {
  color: var(--muted-foreground);
  font-size: 0.82rem;
  font-variant-numeric: tabular-nums;
}

.lean.no-figure { font-style: italic }

.lean.hunch { color: var(--amber) }

.lean.clear, .lean.paired {
  color: var(--circled);
  font-weight: 600;
}

.histogram {
  position: absolute;
  top: 1px;
  width: 100%;
  height: 21px;
}

.histogram .shown {
  fill: var(--rejected);
  opacity: 0.35;
}

.histogram .circled { fill: var(--circled) }

.scale, .jiggle {
  position: relative;
  display: grid;
  background: linear-gradient(#5b4c44, #5b4c44) 0 25px / 100% 2px no-repeat;
}

.slider {
  position: relative;
  width: 100%;
  min-width: 0;
  height: 32px;
  min-height: 0;
  margin: 0;
  padding: 0;
  overflow: visible;
  border: 0;
  border-radius: 0;
  appearance: none;
  background: none;
  box-shadow: none;
  cursor: pointer;
}

.slider:disabled {
  opacity: 1;
  cursor: default;
}

.slider::-webkit-slider-runnable-track {
  height: 32px;
  background: none;
}

.slider::-moz-range-track, .slider::-moz-range-progress { background: none }

.slider::-webkit-slider-thumb {
  width: var(--thumb-width);
  height: 14px;
  margin-top: 19px;
  appearance: none;
  border: 0;
  border-image: none;
  border-radius: 4px;
  background: var(--thumb-color);
  box-shadow: 0 0 0 1.5px var(--panel);
}

.slider::-moz-range-thumb {
  width: var(--thumb-width);
  height: 14px;
  border: 0;
  border-radius: 4px;
  background: var(--thumb-color);
  translate: 0 10px;
}

.scale {
  grid-template-columns: 100%;
  --thumb-width: 10px;
  --thumb-color: var(--paper);
}

/* The thumb stops at the middle of each of the scale's 21 cells, under that level's bar. */
.scale .slider {
  justify-self: center;
  width: calc(100% * 20 / 21 + var(--thumb-width));
  max-width: none;
}

.range {
  position: absolute;
  top: 23px;
  height: 6px;
  border-radius: 3px;
  background: var(--amber);
  opacity: 0.7;
}

/* The levels that her strips have left open. */
.open {
  position: absolute;
  top: 0;
  height: 32px;
  border: 1px solid var(--open);
  border-radius: 3px;
  background: color-mix(in srgb, var(--open) 14%, transparent);
}

.open-words {
  grid-column: 1 / -1;
  padding-block: 1px;
  color: var(--open);
  font-size: 0.78rem;
}

.ideal {
  position: absolute;
  top: 0;
  color: #ffe08a;
  font-size: 1.1rem;
  text-shadow: 0 0 3px black, 0 0 3px black;
  translate: -50%;
}

.ends, .jiggle span {
  padding-top: 2px;
  color: var(--muted-foreground);
  font-size: 0.72rem;
  text-align: center;
}

.ends {
  display: grid;
  grid-template-columns: 1fr auto 1fr;
}

.ends :first-child { text-align: left }

.ends :last-child { text-align: right }

.level { color: var(--paper) }

.jiggle {
  --thumb-width: 14px;
  --thumb-color: var(--amber);
}

.jiggle.still { --thumb-color: #8d7d73 }

/* High contrast takes away every background, and that's all that a slider is drawn with. */
@media (forced-colors: active) {
  .scale::before, .jiggle::before {
    content: "";
    position: absolute;
    inset: 25px 0 auto;
    border-top: 2px solid CanvasText;
  }

  .slider {
    --thumb-color: CanvasText;
    --panel: Canvas;
  }

  .slider::-webkit-slider-thumb { forced-color-adjust: none }

  .slider::-moz-range-thumb { forced-color-adjust: none }

  .range {
    background: Highlight;
    opacity: 1;
  }
}
