.verdict {
  --tone: var(--primary);
  display: grid;
  gap: 8px;
  padding: 10px 12px;
  border: 1px solid color-mix(in srgb, var(--tone) 50%, transparent);
  border-radius: var(--radius);
  outline: none;
  overflow-wrap: anywhere;
  background: color-mix(in srgb, var(--tone) 11%, transparent);
}
.verdict.clear { --tone: var(--good); padding: 18px }
.clear h3 { color: var(--good); font-size: 1.125rem }

h3, h4 { display: flex; align-items: center; gap: 8px; margin: 0; font-size: 0.9375rem }
p { margin: 0 }

.changes { display: grid; grid-template-columns: repeat(auto-fit, minmax(10rem, 1fr)); gap: 10px }
ul { margin: 4px 0 0; padding: 0; list-style: none; columns: 11rem }
li { margin: 0; break-inside: avoid }
.mutes { margin: 0; columns: auto }
:is(.changes, .mutes):not(:has(li)) { display: none }

/* The headings are also the key to the preview on the board. */
h4 { font-size: 0.8125rem }
h4::after { content: ""; width: 32px; border-top: 3px solid }
.unplug h4 { color: var(--bad) }
.unplug h4::after { border-top-style: dotted }

@media print {
  button { display: none }
}
