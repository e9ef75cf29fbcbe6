.summary { width: min(40rem, 94vw); max-width: none; }
h2 { color: var(--sand); font: 2rem var(--font-heading); }
.names { display: flex; flex-wrap: wrap; gap: 6px; margin: 0 0 16px; padding: 0; }
li { display: flex; align-items: center; gap: 4px; padding: 3px 10px; border-radius: 14px; background: #ffffff0f; color: var(--sand); }
.tally { display: flex; flex-wrap: wrap; justify-content: space-between; gap: 8px; margin: 32px 0 0; }
dt { color: var(--muted-foreground); font-size: 0.8rem; }
dd { margin: 0; font: 1.4rem var(--font-heading); }
.onward { padding: 12px 16px 0; }
.onward button { width: 100%; min-height: 42px; font-weight: 600; }
