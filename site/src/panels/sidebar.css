aside, .panel {
  display: grid;
  grid-template-columns: minmax(0, 1fr);
  grid-auto-rows: max-content;
  gap: 8px;
}
.panel { margin: 0; padding: 2px 0 0 }

hgroup { display: flex; flex-flow: row wrap; align-items: baseline; gap: 0 10px }
h2 { margin: 0; font-size: 1rem; overflow-wrap: anywhere }
p { margin: 0 }

@media print {
  p, .tabs { display: none }
}
