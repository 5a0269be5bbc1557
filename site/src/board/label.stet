// A name in as much room as its box has. The styles show the first of these that fits: the name,
// the name in small print, and its start above its end.
import unicode

pub view Label(name: Text) {
  start = unicode.first_graphemes(name, unicode.grapheme_count(name) / 2)

  <span class="fitting label">
    // Being inert keeps the spare copies from the browser's Find.
    <span class="fitting small-print" inert>
      <span class="cut">
        <span dir="auto">{start}</span>
        <span class="from-end" dir="auto"><span>{name[start.size..]}</span></span>
      </span>
      <span class="whole">{name}</span>
    </span>
    <span class="whole name">{name}</span>
  </span>
}
