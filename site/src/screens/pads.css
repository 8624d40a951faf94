/* `pads_width` and `pads_height`, in layout.stet, have to follow these sizes, and so does the hint's
   margin in hud.css. */
.pads { display: none }

@media (any-pointer: coarse) {
  .pads {
    position: absolute;
    inset: auto auto 1rem 0.75rem;
    display: grid;
    grid-template-columns: 4.2rem 4.2rem;
    gap: 0.55rem;
  }
}

button { height: 4rem; padding: 0; font-size: 1.8rem; opacity: 0.92; user-select: none; -webkit-user-select: none }
button :global(svg) { width: 1em; height: 1em; pointer-events: none }
.bounce { grid-area: 1 / 1 / auto / span 2; height: 3.2rem; background: var(--gold); font-size: 1.05rem }
