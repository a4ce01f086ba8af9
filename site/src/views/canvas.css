canvas { display: block; width: 100%; border-radius: 9px; aspect-ratio: var(--picture-ratio); }
