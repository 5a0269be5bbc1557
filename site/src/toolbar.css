.toolbar { --gap: 2px }
.two-lines { display: grid; padding-block: 3px }
