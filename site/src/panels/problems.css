.problems { display: grid; gap: 8px; margin: 0; padding: 0; list-style: none }
.problem {
  margin: 0;
  padding: 8px 8px 10px 12px;
  border: 1px solid var(--border);
  border-radius: var(--radius);
  background: var(--card);
}
.problem:hover, .problem:has([aria-pressed="true"]) { border-color: var(--bright-border) }

header { display: flex; align-items: center; gap: 8px }
header > * { flex: none }
h3 { flex: 1; margin: 0; font-size: 0.875rem; overflow-wrap: anywhere; text-wrap: wrap }

.routes + .routes:not(:empty) { margin-top: 7px }
p { margin: 3px 0 0; font-size: 0.75rem }
