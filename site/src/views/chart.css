.chart { position: relative; margin: 0 0 18px 28px; color: var(--muted-foreground); font-size: 0.72rem; }
svg { display: block; width: 100%; height: 132px; border-radius: 6px; background: #ffffff0a; }
span { position: absolute; white-space: nowrap; }
.level { left: -28px; translate: 0 -50%; line-height: 1.2; }
.crowded { margin-left: 52px; }
.crowded .outer { left: -52px; }
.mark { top: calc(100% + 3px); translate: -50%; }

.too-hot { fill: var(--hot); opacity: 0.14; }
.ideal { fill: var(--good); opacity: 0.24; }
.too-cold { fill: var(--cold); opacity: 0.14; }

polyline { fill: none; stroke-width: 2.5; stroke-linejoin: round; vector-effect: non-scaling-stroke; }
.curve-past { stroke: #fff6e4; }
.curve-expected { stroke: #ffc764; stroke-dasharray: 7 4; }
.curve-before_work { stroke: #ffffff66; stroke-width: 1.5; }
