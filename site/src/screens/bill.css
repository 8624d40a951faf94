.bill {
  position: absolute;
  inset: 0 auto 0 0;
  display: flex;
  flex-direction: column;
  justify-content: safe center;
  gap: 1.25rem;
  width: min(30rem, 46vw);
  padding: 1.25rem clamp(1rem, 3vw, 2.5rem);
  overflow-y: auto;
}

header { color: var(--cream); text-align: center; text-shadow: 0 2px 0 var(--ink) }
header p { margin: 0.6rem 0 0; font-weight: 600 }

h1 {
  margin: 0;
  color: var(--gold);
  font-size: clamp(2rem, min(5.4vw, 9vh), 4.4rem);
  line-height: 0.95;
  text-shadow: 0 3px 0 var(--red), 0 6px 0 var(--ink);
}

h1 small {
  display: block;
  margin: 0.3em 0 0.1em;
  color: var(--cream);
  font-size: 0.36em;
  font-style: italic;
  text-shadow: 0 2px 0 var(--ink);
}

form { display: grid; gap: 0.9rem; padding: 1.1rem 1.25rem }

fieldset { display: flex; flex-direction: row; gap: min(0.4rem, 0.7vmax); min-width: 0; margin: 0; padding: 0; border: 0 }

label {
  position: relative;
  display: grid;
  flex: 1;
  grid-template-columns: minmax(0, 1fr);
  gap: 0;
  justify-items: center;
  margin: 0;
  padding: 0.3rem 0;
  border: 2px solid var(--ink);
  border-radius: 8px;
  background: #fffaf0;
  font-size: 0.85rem;
}

label:hover { background: #ffe9b8 }
label:has(:checked) { --star: var(--ink); background: var(--gold) }
label:has(:focus-visible) { outline: 3px solid var(--red); outline-offset: 1px }
label b { font: 700 1.3rem / 1.2 var(--font-heading) }
input { position: absolute; inset: 0; width: 100%; height: 100%; margin: 0; opacity: 0; cursor: pointer }

.pitch { min-height: 3.6rem; text-align: center }
.pitch p { margin: 0.15rem 0 0 }

button { justify-self: stretch; width: 100% }

dl { display: grid; gap: 0.35rem; margin: 0; font-size: 0.85rem }
dl div { display: grid; grid-template-columns: 3.8rem 1fr; gap: 0.5rem; align-items: center }
dt { display: flex; gap: 0.2rem; color: inherit; font-weight: 700 }
dd { margin: 0 }

.for-touch { display: none }

@media (pointer: coarse) {
  .for-keys { display: none }
  .for-touch { display: grid }
}

.tally {
  display: flex;
  flex-wrap: wrap;
  justify-content: center;
  gap: 0 1rem;
  margin: 0;
  padding-top: 0.5rem;
  border-top: 2px dotted #b3a48c;
  font-size: 0.85rem;
}

@media (orientation: portrait) {
  .bill { inset: 0; justify-content: space-between; align-items: center; gap: 0.7rem; width: auto; padding: 0.75rem 0.75rem 0.9rem }
  h1 { font-size: clamp(2rem, min(9.5vw, 6vh), 4.4rem) }
  header p { font-size: min(3.4vw, 1rem) }
  form { width: min(100%, 28rem); gap: 0.6rem; padding: 0.8rem }
}

@media (max-height: 520px) {
  .bill { gap: 0.6rem; padding-block: 0.6rem }
  h1 { font-size: 1.4rem }
  h1 small { display: inline; font-size: 0.6em }
  header p { display: none }
  form { gap: 0.5rem; padding: 0.7rem }
  .pitch { min-height: 0 }
  dl { gap: 0.1rem }
}
