.matrix { border: 0; background: none; box-shadow: none; --row-background: transparent }
.matrix :global(table) { width: 100%; min-width: 0; table-layout: fixed }
.matrix :global(:is(th, td)) {
  height: auto;
  padding: 2px;
  border: 0;
  background: none;
  box-shadow: none;
}
.matrix :global(th) { font-size: 0.75rem; text-align: center }
.matrix :global(th:first-child) { width: 24%; text-align: start }

.name {
  display: flex;
  align-items: center;
  gap: 7px;
  color: var(--sound);
  font-weight: 600;
  line-height: 1.1;
  white-space: normal;
  overflow-wrap: anywhere;
}

.cell { --tone: var(--muted-foreground); --tint: 6% }
.cell.heard { --tone: var(--good); --tint: 9% }
.cell.wrong { --tone: var(--iffy); --tint: 20%; --edge: var(--tone) }
.cell.urgent { --tone: var(--bad); --tint: 20%; --edge: var(--tone) }

.tile {
  display: grid;
  justify-content: center;
  justify-items: center;
  gap: 0;
  width: 100%;
  padding: 3px 0;
  border: 1px solid var(--edge, transparent);
  border-radius: 7px;
  background: color-mix(in srgb, var(--tone) var(--tint), transparent);
  line-height: 1.2;
  white-space: nowrap;
}
.tile:hover { border-color: var(--foreground) }
b { color: var(--tone); font-size: 0.8125rem }
small {
  display: flex;
  align-items: center;
  gap: 3px;
  color: var(--soft-text);
  font-size: 0.6875rem;
}

@media (width < 480px) {
  .name { font-size: 0.75rem }
  .name :global(svg) { display: none }
  small { font-size: 0.625rem }
}

@media print {
  small { color: var(--muted-foreground) }
}
