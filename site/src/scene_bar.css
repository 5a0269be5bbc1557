.scene-bar { display: flex; flex-wrap: wrap; gap: 6px 12px; margin-bottom: 10px; outline: none }

/* The tabs wrap, so that every scene's count stays in view. */
.scenes {
  flex-wrap: wrap;
  gap: 6px;
  min-width: 0;
  margin: 0 auto 0 0;
  overflow: visible;
  border: 0;
  box-shadow: none;
}
.scenes :global([role="tab"]) {
  gap: 8px;
  max-width: 100%;
  min-height: 34px;
  margin: 0;
  padding: 0 8px 0 12px;
  border: 1px solid var(--border);
  border-radius: var(--radius);
  box-shadow: none;
}
.scenes :global([aria-selected="true"]) {
  border-color: var(--highlight);
  background: var(--raised-top);
}
bdi { overflow: hidden; text-overflow: ellipsis }
.badge { flex: none }

.tools { --gap: 2px; flex-wrap: nowrap; max-width: 100% }
.name { width: 12rem; min-width: 0 }

@media print {
  .scene-bar { display: none }
}
