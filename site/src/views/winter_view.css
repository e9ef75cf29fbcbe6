canvas { display: block; width: 100%; aspect-ratio: 984 / 500; }
.chooser { display: flex; flex-wrap: wrap; align-items: center; gap: 12px 24px; padding: 14px 16px; }
.chooser > :first-child { flex: 1 1 14rem; }
.chooser h2 { margin: 0; font: 1.25rem var(--font-heading); }
.stock, .chosen { color: var(--muted-foreground); }
.chosen { text-align: center; font-variant-numeric: tabular-nums; }
.chosen b { color: var(--sand); }
.heap { flex: 1 1 17rem; display: grid; grid-template-columns: auto minmax(0, 1fr) auto; align-items: center; gap: 10px; }
input { width: 100%; }
button { min-width: 44px; min-height: 44px; font-weight: 600; touch-action: manipulation; }

.coming { display: grid; grid-template-columns: repeat(auto-fit, minmax(150px, 1fr)); gap: 8px; margin: 0; padding: 0 16px 16px; list-style: none; }
.coming li { padding: 8px 12px; border-radius: 8px; background: #ffffff0a; color: var(--muted-foreground); font-size: 0.85rem; }
.coming li:first-child { box-shadow: inset 0 0 0 1px var(--sand); }
.coming h3 { margin: 0 0 2px; color: var(--foreground); font: 1.1rem var(--font-heading); }
.coming b { display: block; color: var(--sand); font-weight: 500; }
.life { align-content: start; }

@media (width < 640px) {
  button.primary { width: 100%; }
}
