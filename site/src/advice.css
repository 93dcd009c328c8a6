.advice {
  display: flex;
  align-items: center;
  gap: var(--advice-gap, 0.75rem);
  min-height: var(--advice-height, 3.4rem);
  padding: 0.25rem var(--advice-padding, 0.9rem);
  border-radius: var(--radius);
  background: var(--panel);
}

p { flex: 1; margin: 0; font-size: 1.02rem; line-height: 1.3; overflow-wrap: anywhere; }
.refused { background: light-dark(#fadfd2, #4a2a22); }

@media (max-width: 56rem) {
  .advice { min-height: var(--advice-height, 4.2rem); }
  p { font-size: 0.92rem; }
}
