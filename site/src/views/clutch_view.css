.score { color: var(--sand); }
.clutch { display: grid; grid-template-columns: repeat(6, minmax(0, 1fr)); margin: 0 -6px; padding: 0; }

li {
  display: flex;
  flex-direction: column;
  align-items: center;
  height: 60px;
  color: var(--muted-foreground);
  font-size: 0.72rem;
  white-space: nowrap;
}

.shape {
  display: grid;
  place-items: center;
  width: 26px;
  height: 33px;
  border-radius: 50% / 58% 58% 42% 42%;
}

.shape :global(svg) { width: 24px; height: 24px; }
.awaited { border: 1px dashed #ffffff30; }
.lost { opacity: 0.6; }
.chick { color: var(--sand); }

/* The egg fills with gold from the bottom as it grows. */
.growing {
  background: #f9dccb linear-gradient(#e8a34a, #e8a34a) bottom no-repeat;
  color: #4b2715;
  font-weight: 700;
}

progress { width: 28px; height: 3px; background: #ffffff30; }
progress.green { --health: var(--good); }
progress.amber { --health: #ffbf3c; }
progress.red { --health: #f2604c; }
progress::-webkit-progress-value { background: var(--health); }
progress::-moz-progress-bar { background: var(--health); }
