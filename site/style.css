@import "stet/look";

@palette { color: #e8a34a; gray: warm }

:root {
  --night: #1b1412;
  --panel: #28201c;
  --sand: #ecc388;
  --cold: #82b9ee;
  --good: #8fdc86;
  --hot: #ff9457;
  --radius: 10px;
  --font-heading: "Iowan Old Style", "Palatino Linotype", Palatino, Georgia, serif;
}

:root, body, main { background: var(--night); }

main {
  display: grid;
  grid-template-columns: minmax(0, 1fr) 320px;
  gap: 10px 14px;
  /* On a short window the page narrows, so that the chart stays in view under the picture. */
  max-width: clamp(1060px, 197vh - 330px, 1560px);
  margin: 0 auto;
  padding: 10px 16px;
}

.board { overflow: hidden; border-radius: 14px; background: var(--panel); }
.scene { position: relative; }

.scene > p {
  position: absolute;
  padding: 5px 12px;
  border-radius: 16px;
  background: #1b1412c8;
  font-variant-numeric: tabular-nums;
  pointer-events: none;
}

.when { top: 10px; left: 10px; }
.which { top: 10px; right: 10px; }
.notice { bottom: 8px; left: 50%; width: max-content; max-width: 94%; translate: -50%; text-align: center; }
.scene > .notice:empty { padding: 0; }

aside { display: grid; grid-template-columns: repeat(auto-fit, minmax(290px, 1fr)); gap: 10px; }
.panel { display: grid; align-content: space-between; gap: 8px; padding: 12px 16px; border-radius: 14px; background: var(--panel); }
.panel h2 { display: flex; justify-content: space-between; align-items: baseline; font: 1.25rem var(--font-heading); }

.panel > :is(h2, p) { margin: 0; }

.degrees { color: var(--good); font-variant-numeric: tabular-nums; }
.cold { color: var(--cold); }
.hot { color: var(--hot); }

@media (width < 960px) {
  main { grid-template-columns: minmax(0, 1fr); }
}

@media (width < 640px) {
  main { padding: 6px; }
  .scene > p { padding: 2px 8px; font-size: 0.75rem; }
}
