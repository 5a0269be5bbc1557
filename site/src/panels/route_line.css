.route {
  margin: 3px 0 0;
  padding-left: 1.25rem;
  text-indent: -1.25rem;
  color: var(--muted-foreground);
  font-size: 0.75rem;
  line-height: 1.7;
}
.route span {
  padding: 2px 5px;
  border-radius: 5px;
  background: #ffffff12;
  color: var(--sound, var(--foreground));
  white-space: nowrap;

  /* Two right-to-left names would otherwise swap places, and the arrow wouldn't turn. */
  unicode-bidi: isolate;
}
.route .listener { font-weight: 600 }
.route .is-muted { outline: 1px dashed; outline-offset: -1px; text-decoration: line-through }
