.help { width: min(38rem, 94vw); max-width: none; }
h2 { outline: none; color: var(--sand); font: 1.6rem var(--font-heading); }
ul { display: grid; gap: 8px; padding: 0; list-style: none; color: var(--muted-foreground); }
b { color: var(--foreground); }
