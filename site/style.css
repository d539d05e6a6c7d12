@import "stet/look";

@palette { color: #b3232a; gray: warm }

:root {
  --ink: #33202a;
  --paper: #fff4dc;
  --red: #b3232a;
  --gold: #f4c145;
  --teal: #1f5f73;
  --font-sans: "Iowan Old Style", "Palatino Linotype", Georgia, "Liberation Serif", serif;
  --font-heading: var(--font-sans);
}

body {
  margin: 0;
  background: var(--paper);
  color: var(--ink);
}

/* The outline round everything in the picture that's solid. */
.ink {
  stroke: var(--ink);
  stroke-width: 3;
  stroke-linecap: round;
  stroke-linejoin: round;
}

.lettering {
  stroke: none;
  font-weight: 700;
  text-anchor: middle;
}

.outlined {
  fill: #fff;
  stroke: var(--ink);
  stroke-width: 7;
  stroke-linejoin: round;
  paint-order: stroke;
}

.picture {
  touch-action: none;
  user-select: none;
}

.turning, .helmet, .flap { transition: transform 0.14s }
.turning.leftward { transform: scaleX(-1) }
.helmet.popped { transform: translateY(-22px) rotate(-4deg) }
.trapdoor.open .flap { transform: rotate(96deg) }
.caption { fill: #ffdf7e }
.bubble { animation: pop 0.22s ease-out }
.beckoning { animation: beckon 0.5s ease-in-out infinite alternate }

@keyframes pop {
  from { scale: 0.4 }
  70% { scale: 1.08 }
}

@keyframes beckon {
  to { translate: 8px 0 }
}

@media (prefers-reduced-motion: reduce) {
  * { animation: none !important }
}
