/* The panel beside the booth, which looks like a printed playbill. */
aside {
  grid-area: panel;
  display: flex;
  flex-direction: column;
  gap: 0.85em;
  padding: 1.1em 1.25em;
  overflow-y: auto;
  border: 0.45em double var(--red);
  font-size: clamp(14px, min(2.05vh, 1.22vw), 22px);
  background: var(--paper);
  color: var(--ink);
  line-height: 1.3;

  > * { flex: none; margin: 0 }
  header { text-align: center }
  h2 { margin: 0; font-size: 1.65em; font-weight: 700; line-height: 1.1; text-wrap: balance }
  ul { display: grid; padding: 0; list-style: none }
  li { margin: 0 }
  small { font-size: 0.9em }
}

.kicker {
  margin: 0 0 0.3em;
  color: var(--red);
  font-size: 0.85em;
  font-weight: 700;
  letter-spacing: 0.16em;
  text-transform: uppercase;
}

.blurb { font-size: 1.08em; font-style: italic; text-align: center }
.acts { display: grid; gap: 0.65em }
.lessons { gap: 0.35em; line-height: 1.18 }
.lessons b { color: var(--red) }

.ticket {
  display: grid;
  justify-items: center;
  gap: 0.1em;
  padding: 0.6em;
  border: 2px solid var(--ink);
  border-radius: 0.5em;
  background: #fffdf6;
  box-shadow: 0 3px 0 var(--ink);
  font-size: 1em;
  cursor: pointer;
  transition: translate 0.1s;

  strong { font-size: 1.3em; font-weight: 700 }
  small { color: inherit }
  &:hover { translate: 0 -2px }
  &.suggested { background: var(--red); color: var(--paper) }
}

/* This has room for two lines, so that the figures under it don't jump. */
.advice {
  display: grid;
  place-items: center;
  min-height: 3.6em;
  padding: 0.4em 0.6em;
  border-radius: 0.5em;
  background: var(--teal);
  color: var(--paper);
  text-align: center;
}

.figures {
  display: grid;
  grid-template-columns: 100%;
  gap: 0.35em;

  > div { display: grid; grid-template-columns: 1fr auto; gap: 0.15em }
  dt, dd { margin: 0; color: inherit; font-size: 1em }
  dt { font-weight: 700 }
  .below { grid-column: 1 / -1 }
  .ledger { font-size: 0.9em; font-style: italic }
}

/* The look draws a thinner bar, so each of its parts is given the track's height here. */
aside progress {
  --fill: var(--red);
  display: block;
  width: 100%;
  height: 0.75em;
  overflow: hidden;
  appearance: none;
  border: none;
  border-radius: 1em;
  background: #ecdab2;

  &.second { --fill: var(--teal) }
  &::-webkit-progress-bar { height: 100%; background: none }
  &::-webkit-progress-value { height: 100%; background: var(--fill); transition: none }
  &::-moz-progress-bar { height: 100%; background: var(--fill) }
}

.pips { display: flex }

.pip {
  flex: 1;
  height: 0.75em;
  border: 1.5px solid var(--ink);
  border-radius: 1em;
  background: #e4674e;

  &.dropped { background: #ffdf7e }
  &.confiscated { background: #27407f }
}

aside .gags {
  padding-top: 0.5em;
  border-top: 1px solid #d9c39a;

  li {
    display: grid;
    grid-template-columns: 1fr auto;
    margin-inline: -0.4em;
    padding: 0.12em 0.4em;
    border-radius: 0.4em;
    line-height: 1.2;
    transition: background 0.3s;
  }

  .worth { grid-area: 1 / 2 / 3; align-self: center; color: var(--red); font-size: 1.25em; font-weight: 700 }
  .landed { background: #ffdf7e }
  .spent { color: #75625c }
  .spent b { text-decoration: line-through }
  .spent .worth { color: inherit; font-size: 0.9em; font-style: italic; font-weight: 400 }
}

aside .stars {
  padding-block: 0.5em;
  border-block: 1px solid #d9c39a;

  li { display: flex; align-items: center; gap: 0.5em; color: #75625c }
  span { font-size: 1.9em; line-height: 1.2 }
  b { font-weight: 400 }
  .earned { color: var(--ink) }
  .earned b { font-weight: 700 }
  .earned span { color: #e09a12 }
}

aside .sound { align-self: center; margin-top: auto; font-size: 1em; align-items: center }
.upright-only { display: none }

.buttons {
  display: flex;
  flex-wrap: wrap;
  gap: 0.4em;

  button {
    flex: 1 1 auto;
    padding-inline: 0.5em;
    border: 1.5px solid var(--ink);
    background: #fffdf6;
    font-size: 1em;

    &:hover { background: #ffdf7e }
  }

  /* The browser would take a second finger for a pinch, and cancel the one that's steering. */
  .leave-bait { flex-basis: 100%; background: #7fe3f0; touch-action: none; user-select: none }
  kbd { border-color: currentColor; color: inherit }
  @media (pointer: coarse) { kbd { display: none } }
}

aside:has(.controls) { gap: 0.65em }

/* These stay on the screen, however far the panel is scrolled. */
aside .controls {
  position: sticky;
  bottom: -1.1em;
  margin: -0.4em;
  padding: 0.4em;
  background: var(--paper);
}

/* A phone has room for every gag only without the recipes, so they wait for a pause. */
@media (max-aspect-ratio: 1 / 1), (max-height: 600px) {
  aside .gags.brief {
    grid-template-columns: 1fr 1fr;
    column-gap: 0.9em;
    font-size: 0.85em;
    white-space: nowrap;

    li { padding-block: 0.05em }
    small { display: none }
    .worth { grid-area: auto; font-size: 1em }
  }
}

@media (max-height: 600px) {
  aside:has(.controls) { gap: 0.4em; padding: 0.5em 0.7em }
  aside .controls { bottom: -0.5em; margin-top: auto }
  aside:has(.brief) :is(.act, .sound) { display: none }
  .advice { min-height: 3em; padding-block: 0.2em }
  .figures { gap: 0.1em; line-height: 1.15 }
}

@media (max-aspect-ratio: 1 / 1) {
  aside, aside:has(.controls) { padding-inline: max(1.25em, 50vw - 15em); font-size: 16px }
  aside .controls { order: -1; margin-top: -0.4em }
  .upright-only { display: block }
}
