.suggestions { display: grid; grid-template-columns: repeat(4, minmax(0, 1fr)); gap: 0.5rem; }
.tile { gap: 0.4rem; padding-block: 0.8rem 0.6rem; }
.tile :global(svg) { width: 1.7rem; height: 1.7rem; stroke-width: 1.6; }

.promise { display: flex; gap: 0.6rem; padding-inline: 1rem; }
.promise :global(svg) { flex: none; margin-top: 0.2rem; }
