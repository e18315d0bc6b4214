.question { position: relative; scroll-margin-block: 1.5rem 7rem; outline: none; }
header { display: grid; grid-template-columns: 1fr auto; align-items: center; gap: 0 0.75rem; }
header .hint { grid-column: 1 / -1; }

.not-sure { border-radius: 2rem; font-size: 0.9rem; }
.not-sure[aria-pressed="true"] { background: var(--foreground); color: var(--background); }
