@import "stet/look";

@palette { color: #f0a63c; gray: warm }

/* The page is a darkroom. Red is her grease pencil, blue is what she passed over, and
   green is what a test strip left open. */
:root {
  --room: #15100e;
  --panel: #211a17;
  --hairline: #3a2f2a;
  --paper: #f3e9d8;
  --amber: #f0a63c;
  --circled: #ff6152;
  --rejected: #7fa8c9;
  --open: #8fd6a0;
  --font-size: 15px;
  --font-heading: "Iowan Old Style", "Palatino Linotype", Palatino, Georgia, "Liberation Serif", serif;
  --radius: 6px;
}

body {
  min-height: 100dvh;
  background: radial-gradient(70rem 30rem at 80% -8rem, #4a1510, transparent) no-repeat var(--room);
}

canvas {
  display: block;
  width: 100%;
  height: auto;
}

h1, h2 {
  margin: 0;
  color: var(--paper);
  font-family: var(--font-heading);
  font-weight: 500;
  letter-spacing: 0;
}

h2 { font-size: 1.2rem }

p { margin: 0 }

.panel {
  min-width: 0;
  padding: 0.75rem 1rem;
  border: 1px solid var(--hairline);
  border-radius: 10px;
  background: var(--panel);
}

/* A photograph, with its white border. */
.photo {
  padding: 4px;
  border-radius: 2px;
  background: var(--paper);
  box-shadow: 0 4px 14px rgb(0 0 0 / 0.5);
}

/* Both bottom corners have buttons that offer Undo, and a double click mustn't land on the offer. */
.toasts { --toasts-inset: 0.3rem auto auto 1rem }

/* A click or a tap that was meant for a dialog mustn't move a slider, by a button or by Undo either. */
.after-dialog :is([type=range], .moves-sliders, .toast button) { pointer-events: none }

/* Names the one sheet that the plates and the sliders are going by. */
.going-by {
  padding-inline: 0.5rem;
  border-radius: 3px;
  background: var(--paper);
  color: var(--room);
  font-size: 0.8rem;
  font-weight: 500;
  text-align: center;
}

.meter {
  height: 4px;
  background: rgb(127 168 201 / 0.35);
}

.meter i {
  display: block;
  height: 100%;
  background: var(--circled);
}

@media (forced-colors: active) {
  .meter { outline: 1px solid CanvasText }

  .meter i { background: CanvasText }
}
