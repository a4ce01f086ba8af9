/* The picture's measures come from picture/layout.stet. The last two are shares of its height. */
.page {
  --picture-ratio: var(--picture-width) / var(--picture-height);
  --sky: calc(100% * var(--horizon) / var(--picture-height));
  --ground: calc(100% * (var(--picture-height) - var(--horizon)) / var(--picture-height));
}

/* The picture is as large as the window's height allows, with the controls beside it. */
.page {
  --picture: calc((100dvh - 6.2rem) * var(--picture-ratio));
  max-width: calc(var(--picture) + 26rem);
  margin-inline: auto;
  padding: 0 1rem 1rem;
}

header {
  display: flex;
  align-items: center;
  gap: 0.25rem;
  height: 3.8rem;
}

h1 {
  margin: 0 auto 0 0;
  color: var(--gold);
  font-size: 1.5rem;
  font-style: italic;
  font-weight: 500;
  letter-spacing: 0.01em;
}

/* The way back from a trial stays in sight, on a band as wide as the window, even if the page is scrolled. */
header.trial { position: sticky; top: 0; z-index: 1; border-image: linear-gradient(var(--night) 0 0) fill 0 / 0 / 0 100vw; }
#back { flex: none; }

/* In a narrow window it takes the place of the game's name, which a screen reader still has. */
@media (max-width: 60rem), (max-height: 36rem) {
  .trial h1 { position: absolute; width: 1px; height: 1px; overflow: hidden; clip-path: inset(50%); }
  #back { margin-inline-end: auto; }
}

main {
  display: grid;
  grid-template: "picture title" auto "picture controls" 1fr / minmax(0, 1fr) 22rem;
  gap: 0.3rem 2rem;
  padding: 0;
}

hgroup { grid-area: title; }
h2 { margin: 0; font-size: 1.65rem; line-height: 1.15; }

/* A player's own title may be very wide. It's cut after two lines, and the list has it whole. */
h2 { display: -webkit-box; -webkit-box-orient: vertical; -webkit-line-clamp: 2; overflow: clip; overflow-wrap: anywhere; }
p { margin: 0; line-height: 1.3; }
.which { color: var(--gold); font-size: 0.7rem; letter-spacing: 0.12em; text-transform: uppercase; }
.trial .which { width: fit-content; padding-inline: 0.5rem; border-radius: 1rem; background: var(--gold); color: var(--night); font-weight: 700; }

.frame {
  grid-area: picture;
  align-self: start;
  position: relative;
  container-type: inline-size;
  padding: 5px;
  border: 1px solid var(--gold);
  border-radius: 14px;
  box-shadow: 0 1rem 3rem rgb(0 0 0 / 0.4);
}

.controls {
  grid-area: controls;
  display: flex;
  flex-direction: column;
  gap: 0.8rem;
}

/*
 * In a small window the picture goes between the title and the controls. It leaves 16rem for the
 * rest, down to two lines of narration, unless that would make it too small to read.
 */
@media (max-width: 52rem), (max-height: 34rem) {
  .page {
    --picture: calc(max(100dvh - 16rem, min(100dvh - 8.5rem, 19rem)) * var(--picture-ratio));
    max-width: 38rem;
    padding-inline: 0.5rem;
    font-size: 0.95rem;
  }

  header button { padding-inline: 0.6rem; }
  @media (pointer: coarse) { header button { min-height: 2.5rem; } }
  header { height: 2.5rem; }
  h1 { font-size: 1.05rem; }
  hgroup { display: flex; flex-flow: row-reverse wrap; justify-content: space-between; align-items: baseline; }
  .own { display: none; }
  hgroup.trial { flex-wrap: nowrap; gap: 0.5rem; }
  h2 { margin-inline-end: auto; font-size: 1.1rem; }
  main { grid-template: "title" "picture" "controls" / minmax(0, 1fr); gap: 0.25rem 0.5rem; }
  .frame { width: min(100%, var(--picture)); margin-inline: auto; padding: 2px; border-radius: 11px; }
  .controls { gap: 0.4rem; }

  /* On a phone that's held sideways, they go beside it again. */
  @media (min-width: 35rem) and (orientation: landscape) {
    .page { --picture: calc((100dvh - 3.3rem) * var(--picture-ratio)); max-width: calc(var(--picture) + 26rem); }
    main { grid-template: "picture title" auto "picture controls" 1fr / minmax(0, var(--picture)) minmax(19rem, 1fr); }
  }
}
