/* There's room for three lines, so that the buttons don't move as the words change. */
#narrator { min-height: 3.9em; margin: 0; line-height: 1.3; align-content: center; }
b, em { color: var(--gold); }

.tip { margin: 0 0 auto; color: var(--faded); font-size: 0.9rem; line-height: 1.3; text-align: center; }
.tools { display: flex; gap: 0.4rem; }
.tools button { flex: 1 1 auto; padding-inline: 0.5rem; touch-action: manipulation; }
