.controls { display: flex; flex-wrap: wrap; align-items: center; gap: 10px 16px; padding: 12px 16px; }
.group { display: flex; gap: 6px; }
button { min-height: 42px; font-weight: 600; }
button.icon { min-width: 42px; }
button[aria-pressed="true"] { background: var(--sand); color: var(--night); }
button small { color: var(--muted-foreground); font-weight: 400; }
.play { width: 6.5rem; }
.beckoning { box-shadow: 0 0 0 2px var(--sand), 0 0 16px #ecc38866; }
.unable { opacity: 0.45; }
.effort { flex: 1 1 5rem; min-width: 0; gap: 4px; color: var(--muted-foreground); font-weight: 400; }
.effort progress { width: 100%; }
.effort span { display: flex; justify-content: space-between; }
.effort b { color: var(--foreground); font-variant-numeric: tabular-nums; }

@media (width < 640px) {
  .controls { padding: 10px; }
  .jobs { order: -1; width: 100%; }
  .jobs button { flex: 1 1 auto; gap: 4px; padding-inline: 4px; }
}
