@import "stet/look";

@palette { color: #e9b544 }

:root {
  --font-sans: "Iowan Old Style", "Palatino Linotype", Palatino, Georgia, "Liberation Serif", serif;
  --font-heading: var(--font-sans);
  --font-size: 17px;
  --night: #17163a;
  --dusk: #252454;
  --edge: #474585;
  --gold: #efc263;
  --parchment: #f8ecd2;
  --faded: #bdb5d6;
  --water: #5cc8e8;

  /* The window's lower right corner, which the desert never reaches in any layout. */
  --corner: auto 0.25rem 0.25rem auto;
  --corner-width: 17.5rem;
}

/* It's always night here, so index.html gives the whole page this class. */
:root.dark {
  --background: var(--night);
  --foreground: var(--parchment);
  --primary-text: var(--gold);
  --card: var(--dusk);
  --popover: var(--dusk);
  --secondary: #34326e;
  --accent: #34326e;
  --muted: #34326e;
  --muted-foreground: var(--faded);
  --border: var(--edge);
  --input: var(--edge);
}

body {
  background: radial-gradient(ellipse at 40% 0%, #2b2760, var(--night) 70%) var(--night) no-repeat;
  min-height: 100dvh;
}

/* A list of crossings. */
.tiles {
  display: grid;
  grid-template-columns: repeat(auto-fill, minmax(var(--tile-width, min(10rem, 45%)), 1fr));
  gap: 0.5rem;
  margin: 0;
  padding: 0;
  list-style: none;
}

.tiles > li { display: grid; margin: 0; }

/* Stet's own notices, as of a failed save, keep off the desert. */
#notices { inset: var(--corner); max-width: var(--corner-width); padding: 0 0.6rem; font-size: 0.85rem; line-height: 1.15; }
#notices > p { margin-block: 0.2rem; }
