@import "stet/look";
@import "./panel.css";

@palette { color: #b3232a; gray: warm }

:root {
  --ink: #33202a;
  --paper: #fff4dc;
  --red: #b3232a;
  --teal: #1f5f73;
  --font-sans: "Iowan Old Style", "Palatino Linotype", Georgia, "Liberation Serif", serif;
  --font-heading: var(--font-sans);
}

body {
  margin: 0;
  background: var(--paper);
  color: var(--ink);
}

main {
  display: grid;
  grid-template: "panel beach" 100dvh / clamp(16.5rem, 23vw, 26rem) 1fr;
  outline: none;
}

.beach {
  grid-area: beach;
  container-type: size;
  display: grid;
  place-items: center;
  overflow: clip;
}

/* The outline round everything in the picture that's solid. */
.ink {
  stroke: var(--ink);
  stroke-width: 3;
  stroke-linecap: round;
  stroke-linejoin: round;
}

.lettering {
  stroke: none;
  font-weight: 700;
  text-anchor: middle;
}

.outlined {
  fill: #fff;
  stroke: var(--ink);
  stroke-width: 7;
  stroke-linejoin: round;
  paint-order: stroke;
}

.picture {
  width: min(97cqw, 99cqh * 1200 / 840);
  overflow: visible;
  touch-action: none;
  user-select: none;
}

.turning, .helmet, .flap { transition: transform 0.14s }
.turning.leftward { transform: scaleX(-1) }
.helmet.popped { transform: translateY(-22px) rotate(-4deg) }
.trapdoor.open .flap { transform: rotate(96deg) }
.caption { fill: #ffdf7e }
.curtain { transform: scaleX(0.01); transition: transform 0.6s ease-in-out }
.curtain.closed { transform: none }
.bows { animation: appear 0.3s 0.5s backwards }
.bubble, .popping { animation: pop 0.22s ease-out }
.beckoning { animation: beckon 0.5s ease-in-out infinite alternate }
.pulsing { animation: pulse 0.7s ease-in-out infinite alternate }

@keyframes appear {
  from { opacity: 0 }
}

@keyframes pulse {
  to { scale: 1.12 }
}

@keyframes pop {
  from { scale: 0.4 }
  70% { scale: 1.08 }
}

@keyframes beckon {
  to { translate: 8px 0 }
}

@media (prefers-reduced-motion: reduce) {
  * { animation: none !important; transition: none !important }
}

/* In a tall window, the panel goes under the booth. */
@media (max-aspect-ratio: 1 / 1) {
  main { grid-template: "beach" 74vw "panel" 1fr / 100%; min-height: 100dvh }
}
