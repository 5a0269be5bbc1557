// The rules for the names of things and scenes.
import unicode
import ./gear { Name }

// What a reader gets from a name, whatever its capitals, its spacing and its characters that don't
// show.
pub fn reading_of(name: Str) -> Text {
  shown = unicode.split_where(name, unicode.is_default_ignorable).join("")
  unicode.name_key(unicode.words(shown).join(" "))
}

pub type NameError = blank | too_long | taken

// Fails if what was typed is blank or too long. Whether it's taken is for the caller to say.
pub fn name_from(typed: Str) -> Name {
  trimmed = unicode.trim(typed)
  if reading_of(trimmed).is_empty() { fail NameError.blank }
  Name.of(trimmed) else fail NameError.too_long
}

// The stem, or else the first of "stem 2", "stem 3" and so on that's free.
pub fn unused_name(stem: Str, is_taken: fn(Str) -> Bool) -> Name {
  var name: Text = stem, number = 1
  while is_taken(name) {
    number += 1
    name = "{stem} {number}"
  }

  name
}
