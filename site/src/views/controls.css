.controls { container-type: inline-size; display: flex; flex-wrap: wrap; align-items: center; gap: 10px 16px; padding: 12px 16px; }
.group { display: flex; gap: 6px; }
button { min-height: 42px; font-weight: 600; }
button.icon { min-width: 42px; }
button[aria-pressed="true"] { background: var(--sand); color: var(--night); }
button small { color: var(--muted-foreground); font-weight: 400; }
.play { width: 6.5rem; }
.beckoning { box-shadow: 0 0 0 2px var(--sand), 0 0 16px #ecc38866; }
.unable { opacity: 0.45; }
.effort { flex: 1 1 5rem; min-width: 0; gap: 4px; color: var(--muted-foreground); font-weight: 400; }
.effort progress { width: 100%; }
.effort span { display: flex; justify-content: space-between; }
.effort b { color: var(--foreground); font-variant-numeric: tabular-nums; }

/* Where the jobs would wrap and push the chart down, each has its name over its icon and cost. */
@container (width < 800px) {
  .jobs button { display: grid; grid-template-columns: auto auto; place-content: center; gap: 1px 4px; padding: 0 8px; line-height: 1.2; }
  .jobs button > span { grid-area: 1 / span 2; }
  .jobs button > :global(svg) { justify-self: end; }
  .jobs small { justify-self: start; }
}

@media (width < 640px) {
  .controls { padding: 10px; }
  .jobs { order: -1; width: 100%; }
  .jobs button { flex: 1 1 auto; padding-inline: 4px; }
}
