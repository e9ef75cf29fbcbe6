canvas { display: block; width: 100%; aspect-ratio: 984 / 500; touch-action: pan-y pinch-zoom; user-select: none; }
.aiming { cursor: pointer; }
canvas:focus-visible { outline: 3px solid var(--sand); outline-offset: -3px; }
