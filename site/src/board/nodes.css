.node { position: absolute; height: 42px; translate: 0 -50% }

.face {
  display: flex;
  align-items: center;
  gap: 8px;
  width: 100%;
  height: 100%;
  padding: 0 16px;
  border: 1px solid #45405e;
  border-radius: 9px;
  background: linear-gradient(var(--raised-top), var(--raised));
  box-shadow: 0 2px 8px #0007;
  font-weight: 600;
  text-align: start;
}
.face:hover { border-color: var(--bright-border) }
.face :global(svg) { flex: none; color: var(--sound, #aaa4c9) }

.sound .face {
  border-color: color-mix(in srgb, var(--sound) 55%, transparent);
  background: color-mix(in srgb, var(--sound) 13%, var(--dusk));
}
.cable .face { border-radius: 21px; background: var(--sunken) }
.listener .face { border-color: #d9d5ee; background: #e9e6f7; color: var(--dusk) }
.listener .face :global(svg) { color: inherit }

.is-muted .face { border: 1px dashed var(--soft-text); background: var(--sunken) }
.is-muted :global(.label) { text-decoration: line-through }
.mute-tag {
  position: absolute;
  top: -9px;
  left: 50%;
  display: flex;
  align-items: center;
  gap: 3px;
  padding: 0 6px;
  translate: -50%;
  border-radius: 8px;
  background: var(--pale);
  color: var(--ink);
  font-size: 0.6875rem;
  line-height: 15px;
  white-space: nowrap;
  --sound: currentColor;
}
.to-mute { background: var(--bad) }
.to-unmute { background: var(--highlight) }

/* The pin is under the socket whose wires it holds, where it's clear of a mute's tag. */
.hard-wired {
  position: absolute;
  right: -12px;
  bottom: -5px;
  display: grid;
  place-items: center;
  width: 16px;
  height: 16px;
  border-radius: 4px;
  background: var(--pale);
  box-shadow: 0 0 0 2px var(--ink);
  font-size: 0.75rem;
  --sound: var(--ink);
}
.cable .hard-wired { right: auto; left: -12px }

.trouble {
  position: absolute;
  top: -8px;
  right: -6px;
  width: 20px;
  border-radius: 50%;
  background: var(--iffy);
  box-shadow: 0 0 0 2px var(--ink);
  font-weight: 800;
  line-height: 20px;
  text-align: center;
}

/* A lamp is lit for each sound that gets here. */
.lamps {
  position: absolute;
  bottom: -5px;
  left: 50%;
  display: flex;
  gap: 3px;
  translate: -50%;
  border-radius: 6px;
  background: var(--ink);
}
.lamps:has(i) { padding: 3px 5px }
.lamps i {
  width: 9px;
  height: 4px;
  border-radius: 2px;
  background: var(--sound);
  box-shadow: 0 0 5px var(--sound);
}

.in, .out { position: absolute; top: 50%; translate: -50% -50% }
.in, .cable .out { left: 0 }
.out, .cable .in { left: 100% }
.socket {
  width: 13px;
  height: 13px;
  border: 2px solid var(--bright-border);
  border-radius: 50%;
  background: var(--ink);
}
.socket.out {
  width: 15px;
  height: 15px;
  border-color: var(--ink);
  background: var(--sound, var(--pale));
  cursor: grab;
  touch-action: none;
}
.socket.out::after { content: ""; position: absolute; inset: -10px }
.socket.out:hover { scale: 1.3 }

.face[aria-pressed="true"] { outline: 2px solid var(--highlight); outline-offset: 2px }
.dim .face, .dim .lamps { filter: brightness(0.62) saturate(0.5) }

.plug {
  display: grid;
  place-items: center;
  width: 26px;
  height: 26px;
  padding: 0;
  border: 2px solid var(--good);
  border-radius: 50%;
  background: var(--ink);
  color: var(--good);
}
.plug.plugged { border-color: var(--ink); background: var(--highlight); color: var(--ink) }
.plug:hover { scale: 1.15 }

@container (width < 640px) {
  .face { gap: 2px; padding: 0 7px; font-size: 0.6875rem; text-align: center }
  .listener .face { padding: 0 0 0 4px; font-size: min(0.6875rem, 3cqw) }
  .face :global(.label) { line-height: 1 }
  .listener :global(.label) { overflow: visible; white-space: nowrap }
  .plug { width: 24px; height: 24px }
  .face :global(svg:not(.lock, .pin)) { display: none }
  .lamps i { width: 5px }
}
