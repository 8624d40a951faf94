dialog { width: min(25rem, 94vw); max-width: none; max-height: 96dvh; padding: clamp(0.7rem, 3vmin, 1.4rem) }
dialog > * { margin: 0 }
dialog > * + * { margin-top: clamp(0.5rem, 2vmin, 1rem) }

header { display: flex; align-items: center; justify-content: center; gap: 0.9rem }
hgroup p { margin: 0; color: var(--red); font-size: 1rem; font-weight: 700 }

.portrait {
  display: flex;
  flex: none;
  width: clamp(4rem, 14vmin, 5.5rem);
  overflow: hidden;
  border: 2px solid var(--ink);
  border-radius: 50%;
  background: var(--sky-low);
}

ul { padding: 0.3rem 0.8rem; border: 2px solid var(--ink); border-radius: 10px; background: #fffaf0; list-style: none }
li { display: flex; align-items: baseline; justify-content: space-between; gap: 1rem; margin: 0; padding: 0.25rem 0 }
li + li { border-top: 2px dotted #b3a48c }
li b { font: 700 1.1rem var(--font-heading) }

dl { display: flex; justify-content: space-evenly; text-align: center }
dl div { display: block }
dt { color: #6b5560; font-size: 0.85rem }
dd { margin: 0; font: 700 1.2rem var(--font-heading) }
