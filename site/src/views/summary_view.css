.summary { width: min(40rem, 94vw); max-width: none; }
h2 { outline: none; color: var(--sand); font: 2rem var(--font-heading); }
.names { display: flex; flex-wrap: wrap; gap: 6px; margin: 0 0 16px; padding: 0; }
li { display: flex; align-items: center; gap: 4px; padding: 3px 10px; border-radius: 14px; background: #ffffff0f; color: var(--sand); }
.tally { display: flex; flex-wrap: wrap; justify-content: space-between; gap: 8px; margin: 32px 0 0; }
dt { color: var(--muted-foreground); font-size: 0.8rem; }
dd { margin: 0; font: 1.4rem var(--font-heading); }
.onward { padding: 12px 16px 0; }
.onward button { width: 100%; min-height: 42px; font-weight: 600; }
.life { display: grid; grid-template-columns: 1fr 2fr; gap: 8px 24px; margin-top: 12px; padding-top: 12px; border-top: 1px solid #ffffff20; }
.life hgroup { align-content: start; }
h3 { font: 1.4rem var(--font-heading); }
.best-life b { color: var(--foreground); font: 1.4rem var(--font-heading); }

@media (width < 640px) {
  .life { grid-template-columns: minmax(0, 1fr); }
}
