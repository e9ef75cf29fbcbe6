small { color: var(--muted-foreground); }
.air { font: 0.85rem var(--font-sans); font-variant-numeric: tabular-nums; }
.forecast { display: grid; grid-auto-flow: column; grid-auto-columns: 1fr; gap: 5px; margin: 0; padding: 0; }
li { display: grid; justify-items: center; padding: 5px 0; border-radius: 8px; background: #ffffff0a; font-size: 0.8rem; }
li span { display: flex; align-items: center; gap: 4px; }

.leaves {
  display: flex;
  flex-flow: row;
  align-items: center;
  gap: 8px;
  color: var(--muted-foreground);
  font-size: 0.8rem;
  font-weight: 400;
}

.loads { display: flex; justify-content: space-between; color: var(--muted-foreground); font-size: 0.8rem; }
progress { flex: 1; width: 0; }
