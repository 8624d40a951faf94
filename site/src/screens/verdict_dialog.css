dialog { width: fit-content; min-width: min(34rem, 94vw); max-width: 96vw; max-height: 96dvh; text-align: center }

h2 { font-size: 2rem; outline: none }

blockquote { margin: 0.3rem 0 0.7rem; padding: 0; border: 0; color: inherit }
blockquote p { margin: 0; font: italic 1.15rem var(--font-heading) }
cite { color: #6b5560; font-size: 0.85rem; font-style: normal }

/* The plates stand on a gingham cloth. */
ul {
  display: flex;
  flex-wrap: wrap;
  justify-content: center;
  gap: 0.8rem 1.1rem;
  padding: 1rem 1.1rem 1.3rem;
  border: 2px solid var(--ink);
  border-radius: 10px;
  background:
    linear-gradient(90deg, rgb(200 53 46 / 0.42) 50%, transparent 0) 0 0 / 44px 44px,
    linear-gradient(rgb(200 53 46 / 0.42) 50%, transparent 0) 0 0 / 44px 44px,
    #fffaf0;
  list-style: none;
}

.plate { --face: clamp(5.5rem, 9vw, 7.2rem); display: grid; justify-items: center; margin: 0 }
.plate:only-child { --face: clamp(5.5rem, min(26vw, 20vh), 10rem) }

h3 {
  z-index: 1;
  margin: 0 0 -0.7rem;
  padding: 0.15rem 0.8rem;
  border-radius: 1rem;
  background: var(--ink);
  color: var(--cream);
  font-size: 1rem;
}

h3 small { color: var(--gold); font-size: 0.85rem }

.wish { margin: -0.5rem 0 -0.4rem; padding: 0 0.7rem; border: 2px solid var(--ink); border-radius: 1rem; background: var(--gold); font-size: 0.85rem; font-weight: 700 }

.china {
  display: flex;
  align-items: center;
  justify-content: center;
  gap: 0.4rem;
  width: calc(2 * var(--face) + 4.6rem);
  min-height: calc(var(--face) + 5.6rem);
  border: 2px solid var(--ink);
  border-radius: 4.5rem;
  background: #eef4f8;
  box-shadow: inset 0 0 0 7px #fff, inset 0 0 0 10px #5b8fc4, 0 5px 0 rgb(42 27 46 / 0.35);
}

figure { margin: 0 }
figure svg { display: block; margin-inline: auto; width: var(--face); height: var(--face); filter: drop-shadow(0 3px 0 rgb(90 52 27 / 0.35)) }
figcaption { display: grid; color: inherit; font-size: 0.85rem; line-height: 1.25 }

.stamp {
  padding: 0.1rem 0.8rem;
  border: 4px double;
  border-radius: 6px;
  color: var(--red);
  font: 700 1.6rem var(--font-heading);
  rotate: -9deg;
}

.outcome { display: grid; gap: 0.9rem }
.reckoning { display: flex; flex-wrap: wrap; align-items: center; justify-content: center; gap: 0.4rem 2rem }
.rating { display: flex; font-size: 2.8rem }

dl { display: flex; gap: 1.6rem; margin: 0 }
dl div { display: block }
dt { color: #6b5560; font-size: 0.85rem }
dd { margin: 0; font: 700 1.35rem var(--font-heading) }
.total dd { color: var(--red) }

.gratuity { margin: 0; color: #1e7355; font: 700 1.35rem / 1.2 var(--font-heading) }
.gratuity.none { color: var(--red) }
.gratuity small { display: block; font: 400 0.85rem var(--font-sans) }

/* On a phone the plates may have to scroll, and the score and the buttons stay in sight. */
@media (max-width: 600px), (max-height: 520px) {
  dialog { padding: 0.8rem 0.8rem 0 }
  h2 { font-size: 1.4rem }
  blockquote { margin-bottom: 0.4rem }
  blockquote p { font-size: 1rem }
  ul { gap: 0.6rem; padding: 0.5rem 0.5rem 0.8rem }
  .plate, .plate:only-child { --face: 4.4rem }
  .china { width: 13.2rem; min-height: 8.6rem; border-radius: 3rem }
  .china.bare { min-height: 5.5rem }
  figcaption, figcaption small { font-size: 0.7rem }

  .outcome {
    position: sticky;
    bottom: 0;
    z-index: 2;
    display: flex;
    flex-wrap: wrap;
    justify-content: center;
    gap: 0.5rem 1rem;
    padding: 0.4rem 0 0.8rem;
    background: var(--cream);
  }

  .reckoning, dl { gap: 0.8rem }
  .rating { font-size: 1.5rem }
  dt { font-size: 0.75rem }
  dd { font-size: 1.05rem }
  .gratuity { align-self: center; font-size: 1.05rem }
  .gratuity small { font-size: 0.7rem }
  .choices { gap: 0.4rem }
  .choices button { padding-inline: 0.6rem; font-size: 0.95rem }
}
