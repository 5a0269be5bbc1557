.page { max-width: 1520px; margin: 0 auto; padding: 14px 24px 40px }

header { display: flex; flex-wrap: wrap; align-items: center; gap: 8px 12px; margin-bottom: 14px }
hgroup { display: block; margin-inline-end: auto }
h1 { margin: 0; font-size: 1.25rem }
hgroup p { margin: 0; color: var(--muted-foreground) }

main { display: grid; grid-template-columns: minmax(0, 1fr) 500px; align-items: start; gap: 24px }

/* The board stays in view, so that a problem far down the list can still be traced on it. */
@media (width >= 1120px) and (height >= 700px) {
  .desk { position: sticky; top: 10px }
}

@media (width < 1120px) {
  .page { padding-inline: 10px }
  main { grid-template-columns: minmax(0, 1fr) }
}

@media print {
  .desk { display: none }
}
