svg { display: block; width: 100%; background: var(--land) }
.sea { fill: var(--sea) }
line { stroke: var(--color); stroke-linecap: round }
line.suggested { stroke: var(--foreground) }
line.waiting.faint { stroke: var(--muted-foreground) }
circle { fill: var(--card); stroke: var(--color) }
circle.faint { fill: var(--color); stroke: none }

/* The outline in the land's color keeps a name readable where it crosses a line. */
text {
  fill: var(--foreground);
  stroke: var(--land);
  stroke-linejoin: round;
  paint-order: stroke;
  font-weight: 600;
  dominant-baseline: central;
  pointer-events: none;
}
text.middle { text-anchor: middle }
text.end { text-anchor: end }
text.faint { fill: var(--muted-foreground); font-weight: 400 }
