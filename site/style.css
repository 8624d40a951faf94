@import "stet/look";

@palette { color: #c8352e; gray: warm }

:root {
  --ink: #2a1b2e;
  --cream: #fff4dc;
  --red: #c8352e;
  --gold: #f2b53c;
  --green: #2f8f6b;
  --radius: 10px;
  --font-heading: Rockwell, "Roboto Slab", Georgia, "DejaVu Serif", serif;
}

body { background: var(--ink) }

main { position: fixed; inset: 0; overflow: hidden; color: var(--ink); outline: none }

.stage {
  position: absolute;
  inset: 0;
  width: 100%;
  max-width: none;
  height: 100%;
  cursor: crosshair;
  user-select: none;
}

/* Once the browser takes one finger to scroll or zoom, it keeps the others from the game too. */
.stage, .hud, .pads, dialog.interval, dialog::backdrop { touch-action: none }

.paper, dialog.confirm {
  border: 3px solid var(--ink);
  border-radius: 14px;
  background: var(--cream);
  color: var(--ink);
  box-shadow: 0 5px 0 var(--ink);
}

dialog.confirm h2 { margin-bottom: 1rem }
dialog::backdrop { background: rgb(30 18 40 / 0.55) }

h2, h3 { font-family: var(--font-heading); font-weight: 700 }
h2 { margin: 0; font-size: 1.5rem }

button {
  min-height: 2.75rem;
  padding-inline: 1.1rem;
  border: 2px solid var(--ink);
  background: #fffaf0;
  color: var(--ink);
  font: 700 1.05rem var(--font-heading);
  box-shadow: 0 3px 0 var(--ink);
}

button:hover { background: #ffe9b8 }
button:active, button.held { translate: 0 2px; box-shadow: 0 1px 0 var(--ink) }
button.primary, button.danger { background: var(--red); color: #fff }
button.primary:hover, button.danger:hover { background: #ad2822 }

kbd { border: 1.5px solid var(--ink); background: #fffaf0; color: var(--ink); font-weight: 700 }

.choices { display: flex; flex-wrap: wrap; justify-content: center; gap: 0.7rem }

/* The morning wears on from one act to the next, and through a shift. */
.act-first_light {
  --sky-top: #1d2150; --sky-middle: #5d4687; --sky-low: #f09a78;
  --town: #2c2247; --night: 1; --sun-height: 75px;
}

.act-sunny_side {
  --sky-top: #39448a; --sky-middle: #b5679a; --sky-low: #ffb577;
  --town: #43294f; --night: 0.65; --sun-height: -10px;
}

.act-short_stack {
  --sky-top: #4f74b3; --sky-middle: #d992a0; --sky-low: #ffcf94;
  --town: #5a3a58; --night: 0.3; --sun-height: -100px;
}

.act-stiff_breeze {
  --sky-top: #3f7690; --sky-middle: #78aab0; --sky-low: #dfe0c0;
  --town: #2f4a5e; --night: 0.1; --sun-height: -190px;
}

.act-full_breakfast {
  --sky-top: #2f7fc9; --sky-middle: #6fb4e2; --sky-low: #fbe6bd;
  --town: #4d4468; --night: 0; --sun-height: -270px;
}
