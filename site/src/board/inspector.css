.inspector {
  display: grid;
  gap: 6px;
  margin-top: 10px;
  padding: 10px 14px;
  border: 1px dashed var(--border);
  border-radius: 14px;
  outline: none;
}
.inspector.open {
  position: sticky;
  bottom: 8px;
  border: 1px solid var(--bright-border);
  background: var(--raised);
  box-shadow: 0 0 24px #000a;
}

p { margin: 0; color: var(--soft-text); font-size: 0.8125rem }
b { color: var(--foreground) }
.name { width: 11rem }
label { overflow-wrap: anywhere }
