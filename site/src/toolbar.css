.toolbar { --gap: 2px }
.two-lines { display: grid; padding-block: 3px }

.shelf { display: grid; margin-top: 4px; border-top: 1px solid var(--border) }
.shelf > small { padding: 8px 10px 2px }

@media print {
  .toolbar { display: none }
}
