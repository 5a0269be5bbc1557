.problems { display: grid; gap: 8px; margin: 0; padding: 0; list-style: none }
.problem {
  margin: 0;
  padding: 8px 8px 10px 12px;
  border: 1px solid var(--border);
  border-radius: var(--radius);
  background: var(--card);
}
.problem:hover, .problem:has([aria-pressed="true"]) { border-color: #8d86b3 }

header { display: flex; align-items: center; gap: 8px }
header > * { flex: none }
h3 { flex: 1; margin: 0; font-size: 0.875rem; overflow-wrap: anywhere; text-wrap: wrap }

.routes + .routes:has(p) { margin-top: 7px }
p { margin: 3px 0 0; font-size: 0.75rem }
.route {
  padding-left: 1.25rem;
  text-indent: -1.25rem;
  color: var(--muted-foreground);
  line-height: 1.7;
}
.route span {
  padding: 2px 5px;
  border-radius: 5px;
  background: #ffffff12;
  color: var(--sound, var(--foreground));
  white-space: nowrap;
}
.route .listener { font-weight: 600 }
