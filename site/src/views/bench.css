p { margin: 0; line-height: 1.3; }
.tip { color: var(--faded); font-size: 0.9rem; }

/* There's room for two lines, so that the fields seldom move as the verdict changes. */
#verdict { min-height: 2.6em; align-content: center; }
#verdict[aria-busy="true"] { color: var(--faded); }
#verdict.sound { color: var(--gold); font-size: 1.2em; min-height: calc(2.6em / 1.2); }
#undrafted { color: var(--gold); }

.tools, .actions { position: relative; display: flex; gap: 0.25rem; }
button { flex: 1 1 auto; min-width: 0; padding-inline: 0.3rem; touch-action: manipulation; }
.tools select { flex: none; width: 3.5rem; }
.tools [aria-pressed="true"] { background: var(--parchment); color: var(--night); }

label { gap: 0.1rem; color: var(--faded); font-size: 0.7rem; letter-spacing: 0.12em; text-transform: uppercase; }
input, select { width: 100%; min-width: 0; color: var(--parchment); font-size: 1rem; letter-spacing: normal; }
.counts { display: grid; grid-template-columns: repeat(5, minmax(0, 1fr)); gap: 0.25rem; }

/* In high contrast the browser draws its own arrow, beside the room that's kept for the look's. */
@media (forced-colors: active) { select { padding-inline: 0.3rem 0; } }
