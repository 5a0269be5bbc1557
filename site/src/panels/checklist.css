p { margin: 0 }
.tools { --gap: 6px }
progress { flex: 1; width: 3rem }

section {
  display: grid;
  gap: 7px;
  padding: 12px;
  border: 1px solid var(--border);
  border-radius: var(--radius);
  background: var(--card);
  break-inside: avoid;
}
h3 { margin: 0; font-size: 0.875rem }
label { font-weight: 400 }
:checked + span { color: var(--muted-foreground); text-decoration: line-through }

@media print {
  .tools { display: none }
}
