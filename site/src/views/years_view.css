.years { min-width: 0; }
table { margin: 0; }
tr, th, td { height: auto; padding: 4px 12px; background: none; }
th { padding-bottom: 3px; }
tr > :first-child { padding-left: 0; }
tr > :nth-child(2) { padding-left: 48px; }
tr > :last-child { padding-right: 0; }
.years > p { display: flex; justify-content: space-between; align-items: baseline; padding-top: 6px; color: var(--muted-foreground); }
.years > p b { color: var(--sand); font: 1.4rem var(--font-heading); }
