p { margin: 0; color: var(--faded); }
