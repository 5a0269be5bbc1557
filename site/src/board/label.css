/* A whole name that's too tall wraps into a second column, out of sight. That leaves the first
   column to what comes before it, which otherwise has no height. */
.fitting { display: flex; flex-flow: column wrap; column-gap: 1em; overflow: clip }
.fitting > * { width: 100% }
.whole { display: grid; align-content: center; min-height: 100%; overflow-wrap: anywhere }
.small-print, .cut { flex: 1 1 0; min-height: 0; overflow: clip }

.label { flex: 1; align-self: stretch; min-width: 0; line-height: 1.1 }
.small-print { font-size: 0.6875rem; line-height: 1 }

.cut { display: grid; align-content: center; line-height: 1.2 }
.cut > * { overflow: hidden; text-overflow: ellipsis; white-space: nowrap }

/* A line that runs against its text's direction is cut at the text's start. */
.from-end { direction: rtl; text-align: end }
.from-end > * { direction: ltr; unicode-bidi: isolate }
.from-end:dir(rtl) { direction: ltr }
.from-end:dir(rtl) > * { direction: rtl }
