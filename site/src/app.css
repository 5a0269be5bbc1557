.page { max-width: 1520px; margin: 0 auto; padding: 14px 24px 40px }

header { display: flex; flex-wrap: wrap; align-items: center; gap: 8px 12px; margin-bottom: 14px }
hgroup { display: block; margin-inline-end: auto }
h1 { margin: 0; font-size: 1.25rem }
hgroup p { margin: 0; color: var(--muted-foreground) }

.halves {
  display: grid;
  grid-template-columns: minmax(0, 1fr) 530px;
  align-items: start;
  gap: 24px;
  margin: 0;
  padding: 0;
}

/* Each half scrolls by itself, so that a problem far down the list can be traced on the board. */
@media screen and (width >= 1120px) {
  .page { display: flex; flex-direction: column; height: 100dvh; padding-bottom: 0 }
  main { display: flex; flex: 1; flex-direction: column; min-height: 0 }
  .halves {
    flex: 1;
    grid-template-rows: 100%;
    align-items: stretch;
    gap: 8px;
    min-height: 0;
    margin-inline: -8px;
  }
  .halves > :global(*) {
    position: relative;
    overflow-y: auto;
    padding: 0 8px 12px;
    scrollbar-width: thin;
  }
}

@media (width < 1120px) {
  .page { padding-inline: 10px }
  .halves { grid-template-columns: minmax(0, 1fr) }
}

@media print {
  .desk { display: none }
}
