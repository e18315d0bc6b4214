.cover { display: grid; padding: 1.5rem 1rem 3rem; }
