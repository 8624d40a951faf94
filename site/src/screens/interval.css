dialog { width: min(28rem, 92vw); text-align: center }

h2 { margin-bottom: 0.9rem }

.countdown {
  position: absolute;
  inset: 16% 0 auto;
  margin: 0;
  color: var(--cream);
  font: 700 5rem / 1 var(--font-heading);
  text-align: center;
  text-shadow: 0 4px 0 var(--ink);
  pointer-events: none;
}

@media (max-width: 480px) {
  .choices { flex-direction: column }
  button { width: 100% }
}
