.toolbar { --gap: 2px }
.two-lines { display: grid; padding-block: 3px }

@media print {
  .toolbar { display: none }
}
