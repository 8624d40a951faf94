/* The pointer passes through all of this but the buttons, so that the pan never loses it.
   Its other class is the window's Shape, from layout.stet, whose sizes have to follow these. */
.hud {
  position: absolute;
  inset: 0;
  display: grid;
  grid-template: auto 1fr / auto minmax(0, 1fr);
  align-items: start;
  gap: 0.6rem;
  padding: clamp(0.5rem, 2vmin, 1rem);
  pointer-events: none;
  user-select: none;
}

.aside { visibility: hidden }

/* `ticket_height` allows for this. */
.ticket {
  --face: clamp(1.8rem, min(7.6vh, 5.2vw), 4.4rem);
  display: flex;
  justify-self: start;
  gap: clamp(0.4rem, 2vmin, 1rem);
  margin: 0;
  padding: 0.3rem 0.6rem 0.45rem;
  list-style: none;
}

li { display: grid; grid-template-columns: repeat(2, var(--face)); gap: 0.1rem 0.2rem; margin: 0 }
li b { grid-column: span 2; font: 700 clamp(0.7rem, 2.2vmin, 1rem) / 1.4 var(--font-heading); text-align: center }
.wish { grid-column: span 2; margin-top: -0.25rem; color: var(--red); font-size: clamp(0.7rem, 2vmin, 0.9rem); font-weight: 700; line-height: 1.2; text-align: center }
li svg { width: 100%; border-radius: 7px }
li .down { background: #46424f }
.dropped b { color: var(--red) }
.dropped svg { opacity: 0.3 }

/* This is the bar, of `bar_height`. Where there's too little room, only the map gives way. */
.corner { display: flex; align-items: start; justify-self: end; gap: 0.5rem; max-width: 100% }
button { flex: none; width: 2.75rem; padding: 0; pointer-events: auto }

.progress, .clock { display: flex; align-items: center; justify-content: center; min-width: 0; height: 2.75rem; padding: 0 0.6rem; border-width: 2px; box-shadow: 0 3px 0 var(--ink) }
.progress svg { width: clamp(5rem, 14vw, 10rem); min-width: 0 }
.progress path { fill: none; stroke: var(--ink); stroke-width: 1.3 }
.flame { fill: #f2702d }
.wheel { fill: var(--gold); stroke: var(--ink); stroke-width: 1.5 }

.clock { flex: none; min-width: 6.9rem; font-weight: 700; font-variant-numeric: tabular-nums; white-space: nowrap }
.late { color: var(--red) }

/* `top_hint_height` and `bottom_hint_height` allow for this. */
.hint {
  grid-column: span 2;
  place-self: end center;
  margin: 0;
  padding: 0.4rem 1.1rem;
  border: 2px solid var(--cream);
  border-radius: 1.3rem;
  background: var(--ink);
  color: var(--cream);
  font-size: clamp(0.85rem, 2.4vmin, 1.15rem);
  font-weight: 700;
  line-height: 1.3;
  text-align: center;
}

.hint.good { background: #1e7355 }
.hint.urgent { background: var(--red) }

/* That's all for a wide or a narrow window. In an upright one, the bar has a row to itself. */
.hud:is(.squat, .tall) { grid-template: auto auto 1fr / minmax(0, 1fr) }
:is(.squat, .tall) .corner { order: -1; justify-self: stretch }
:is(.squat, .tall) .progress { flex: 1 }
:is(.squat, .tall) .progress svg { flex: 1; width: 0; max-width: 9rem }
:is(.squat, .tall) .ticket { --face: clamp(2.3rem, min(12vw, 7vh), 4.4rem); justify-self: center }
:is(.squat, .tall) .hint { grid-column: 1 }
.tall .hint { align-self: start }

/* A touch screen has pads, so a hint at the bottom moves over by their `pads_width`. */
@media (any-pointer: coarse) {
  .hud:not(.tall) .hint { margin-left: 10rem }
}
