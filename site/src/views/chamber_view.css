.reading { font-size: 2.1rem; line-height: 1; }
.advice { min-height: 3lh; }
.advice b { color: var(--sand); font-weight: 500; }
text { fill: var(--muted-foreground); font-size: 11px; text-anchor: middle; }
.hen { color: var(--muted-foreground); }
