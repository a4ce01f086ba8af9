/*
 * This ends at the horizon. Words that are too tall for the sky grow upward, and they may be wider
 * than a small picture.
 */
.caption {
  position: absolute;
  inset: 0 min(0.4rem, 50% - 8.5rem) calc(var(--ground) + 1px);
  display: flex;
  flex-direction: column;
  justify-content: flex-end;
  pointer-events: none;
}

.caption::before { content: ""; flex: 0 1 0.8rem; }

.caption :global(p) {
  flex: none;
  margin: 0 auto auto;
  padding: min(0.3rem, 0.7cqw) min(0.9rem, 3cqw);
  border-radius: 1rem;
  background: rgb(23 22 58 / 0.88);
  line-height: 1.25;
  text-align: center;
  text-wrap: balance;
}

.caption :global(p:empty) { padding: 0; }

/* With the controls beside the picture and the top bar just above it, the words have to fit the sky. */
@media (min-width: 35rem) and (orientation: landscape) {
  .caption { inset-inline: 2cqw; }
  .caption :global(p) { font-size: clamp(0.75rem, 5.3cqw, 1em); line-height: 1.15; }
}

.aside { position: fixed; inset: var(--corner); z-index: 1; max-width: var(--corner-width); }
.aside :global(p) { background: var(--edge); }
