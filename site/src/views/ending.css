.ending {
  position: absolute;
  inset: auto 0 8% 0;
  display: grid;
  justify-items: center;
  gap: 0.6rem;
  width: min(25rem, 90%);
  margin-inline: auto;
  padding: 1.2rem 1rem;
  border: 1px solid var(--gold);
  border-radius: 1rem;
  background: var(--night);
  box-shadow: 0 0.8rem 2.5rem rgb(60 20 20 / 0.5);
  text-align: center;
}

h3 { margin: 0; color: var(--gold); font-size: 1.5rem; }
p { margin: 0; line-height: 1.3; text-wrap: balance; }
.prize { display: grid; font-size: 2rem; }
.row { justify-content: center; }

/* On a very small picture, the card needs all the room that there is. */
@container (max-width: 19rem) {
  .ending { inset: 0 0 auto; gap: 0.3rem; width: 100%; padding: 0.5rem 0.2rem; font-size: 0.85rem; }
  h3, .prize { font-size: 1.1rem; }
  .row { --gap: 0.3rem; }
  button { padding-inline: 0.3rem; font-size: 0.75rem; }
}

/* A loss stands on the horizon and grows upward, so that it hides no square at any size. */
.lost {
  inset: auto 0 var(--ground) 0;
  gap: 0.4rem;
  width: fit-content;
  padding-block: 0.6rem;
  box-shadow: none;
}

/* Under a low sky there's no room for the storyteller. */
@container (max-width: 42rem) {
  .lost { gap: 0.3rem; padding: 0.1rem 0.5rem 0.3rem; border-radius: 0.6rem; }
  .lost h3 { font-size: 1rem; line-height: 1.15; }
  .lost p { display: none; }
  .lost .row { flex-wrap: nowrap; }
  .lost button { min-height: 2rem; padding-block: 0; }
}

/* Under the lowest it has to shrink, or a trial's top bar would hide its words. */
@container (max-width: 17.5rem) {
  .lost { gap: 0.1rem; padding-block: 0 0.15rem; }
  .lost h3 { font-size: 0.85rem; }
  .lost button { min-height: 1.5rem; outline-offset: 0; }
}

@media (prefers-reduced-motion: no-preference) {
  .ending { animation: rise 0.4s ease-out; }
  .lost { animation-name: appear; }
}

@keyframes rise {
  from { opacity: 0; translate: 0 1rem; }
}

@keyframes appear {
  from { opacity: 0; }
}
