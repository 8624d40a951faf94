.shift { display: grid; gap: 0.55rem }

form { display: grid; gap: 0.55rem; padding: 0.7rem 0.9rem 0.85rem; text-align: center }

h2 { font-size: 1.2rem; line-height: 1.2 }
h2 small { display: block; font: 400 0.85rem var(--font-sans) }

.start { display: flex; flex-wrap: wrap; justify-content: center; gap: 0.6rem }
label { display: flex; align-items: center; gap: 0.4rem; margin: 0; font-size: 0.85rem; font-weight: 700 }
input { flex: none; width: 4.4rem; height: 2.75rem; padding: 0; border: 2px solid var(--ink); background: #fffaf0; font: 700 1.05rem var(--font-heading); text-align: center }
form button { flex: 1; justify-self: stretch; width: 100%; padding-inline: 0.5rem }
.start button { white-space: nowrap }

p { margin: 0; font-size: 0.85rem; font-weight: 700 }
.refusal { color: var(--red) }

/* It hangs in the sky over the understudy, or under the title on an upright screen. */
@media (orientation: landscape) {
  .shift {
    position: fixed;
    top: 0;
    right: clamp(0.25rem, 3vw - 0.25rem, 2.25rem);
    width: calc(min(21rem, 46vw) + 0.5rem);
    max-height: 100%;
    padding: clamp(0.5rem, 3vh, 1.5rem) 0.25rem 0.6rem;
    overflow-y: auto;
  }
}

@media (orientation: portrait) {
  .shift { width: min(100%, 28rem); margin-bottom: auto }
}

.fold { display: none; justify-self: end }

@media (orientation: portrait), (max-height: 520px) {
  .fold { display: inline-flex }
  .folded form { display: none }
}
