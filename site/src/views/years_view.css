.years { min-width: 0; }
.years :global(:is(tr, th, td)) { height: auto; padding-block: 4px; background: none; }
.years > p { display: flex; justify-content: space-between; align-items: baseline; padding-top: 6px; color: var(--muted-foreground); }
.years > p b { color: var(--sand); font: 1.4rem var(--font-heading); }
