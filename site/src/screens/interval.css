dialog { width: min(28rem, 92vw); text-align: center }

h2 { margin-bottom: 0.9rem }

.countdown {
  position: absolute;
  margin: 0;
  color: var(--cream);
  font: 700 1rem / 1 var(--font-heading);
  -webkit-text-stroke: 0.1em var(--ink);
  paint-order: stroke;
  pointer-events: none;
}

@media (max-width: 480px) {
  .choices { flex-direction: column }
  button { width: 100% }
}
