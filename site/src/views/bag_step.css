.choices { display: grid; grid-template-columns: repeat(4, minmax(0, 1fr)); gap: 0.5rem; }
.few { grid-template-columns: repeat(3, minmax(0, 1fr)); }
.tile :global(.bag) { max-width: 5.5rem; }

@media (width > 36rem) {
  .many { grid-template-columns: repeat(6, minmax(0, 1fr)); }
  .many :global(.bag) { max-width: 4rem; }
}
