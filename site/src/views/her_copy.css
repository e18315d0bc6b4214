/* Her copy is cut like a luggage label, with a hole for its string. */
.ticket {
  padding: 1.5rem 1.25rem 1.5rem 4.2rem;
  border-radius: 0.9rem;
  outline: none;
  background: radial-gradient(circle at 2rem 50%, var(--background) 0.5rem, var(--ink) 0.55rem 0.72rem, var(--yellow) 0.77rem);
  color: var(--ink);
  clip-path: polygon(2.5rem 0, 100% 0, 100% 100%, 2.5rem 100%, 0 calc(100% - 3rem), 0 3rem);
  overflow-wrap: anywhere;
}

.ticket h2 { margin: 0 0 0.8rem; font-size: 1.3rem; }
.ticket p { margin: 0; }

.ticket .reference {
  margin-bottom: 0.5rem;
  font: 700 clamp(1.8rem, 7vw, 2.8rem) / 1.1 var(--font-code);
}

.spans { display: grid; gap: 0.7rem; margin: 0; padding: 0; list-style: none; }
.spans li { display: grid; gap: 0.2rem 1rem; margin: 0; }
.when { color: var(--muted-foreground); }

@media (width > 36rem) {
  .spans li { grid-template-columns: minmax(0, 17rem) minmax(50%, 1fr); }
}
