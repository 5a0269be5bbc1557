.zone { display: flex; align-items: center; gap: 4px; padding: 8px 10px 8px 16px }
.zone:not(.cables) {
  align-items: start;
  border: 1px solid #2f2b43;
  border-radius: 14px;
  background: radial-gradient(#ffffff0d 1px, transparent 1px) 0 0 / 16px 16px, #1a1826;
}
.zone.heading-below { align-items: end }

h2 {
  display: flex;
  align-items: center;
  gap: 8px;
  height: 30px;
  margin: 0 auto 0 0;
  color: var(--muted-foreground);
  font-size: 0.75rem;
  letter-spacing: 0.09em;
  text-transform: uppercase;
  white-space: nowrap;
}

.cables > div { display: grid; justify-items: start }

@container (width < 640px) {
  /* Beside the sidebar, a small board's wires can't miss these labels, so they pass behind. */
  .streaming > :is(h2, button) { z-index: 1; border-radius: 6px; background: #1a1826d9 }
  .cables { padding-right: 0 }
  .cables button { gap: 2px; padding-inline: 2px; font-size: 0.6875rem }
}

@container (width < 340px) {
  .zone:not(.cables) > button { gap: 2px; padding-inline: 2px }
}
