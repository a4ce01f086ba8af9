/* There's room for three lines, so that the buttons don't move as the words change. */
#narrator { min-height: 3.9em; margin: 0; line-height: 1.3; align-content: center; }
b, em { color: var(--gold); }
.story { margin: 0; color: var(--faded); font-style: italic; line-height: 1.3; }

.tip { margin: 0 0 auto; color: var(--faded); font-size: 0.9rem; line-height: 1.3; text-align: center; }
.tools { display: flex; gap: 0.4rem; }
.tools button { flex: 1 1 auto; padding-inline: 0.5rem; touch-action: manipulation; }

/* In a small window all the prose goes last, so that it can't push a button out of sight. */
@media (max-width: 52rem), (max-height: 34rem) {
  #narrator, .story, .tip, .key { order: 2; }
  #narrator { order: 1; align-content: start; }
  .story { font-size: 0.85rem; }
}
