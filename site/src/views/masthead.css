header { grid-column: 1 / -1; display: flex; align-items: center; }
h1 { margin: 0; color: var(--sand); font-size: 1.7rem; font-weight: 500; }
p { margin: 6px 0 0 16px; color: var(--muted-foreground); }
button:first-of-type { margin-left: auto; }

@media (width < 1120px) {
  p { display: none; }
}

@media (width < 640px) {
  h1 { padding-left: 4px; font-size: 1.25rem; }
  button { padding-inline: 10px; }
}
