p { margin: 0; color: var(--faded); font-size: 0.85rem; }
textarea { max-height: 6rem; font-size: 0.8rem; word-break: break-all; }
