// What people can see of a text.
import calls
import unicode

pub fn check_readable(text: Str, field: Str) {
  claim succeeds == is_readable(text)

  if not is_readable(text) {
    fail calls.invalid("Type this on one line, in characters that people can read.", field: field)
  }
}

// What a new name, title or dish has to be. It isn't a `where` on their types, since older ones
// still have to be read from the store, and sent back by the page.
pub fn is_readable(text: Str) -> Bool {
  text.chars.any(c => not shows_nothing(c)) and not text.chars.any(is_disruptive)
}

// The direction marks, such as U+200E, aren't here. They're usual in Arabic and Hebrew, and can't
// reverse a word.
table is_disruptive(c: Char) -> Bool {
  '\u{0}'..='\u{1F}' or '\u{7F}'..='\u{9F}' => true           // controls
  '\u{2028}' or '\u{2029}'                  => true           // the other line breaks
  '\u{202A}'..='\u{202E}' or '\u{2066}'..='\u{2069}' => true  // overrides, embeddings and isolates
  else                                      => false
}

// Whether a character leaves no mark. Unicode lists most of them, and the rest are named here: the
// blank Braille cell, the annotation and object placeholders, and the null notehead.
pub fn shows_nothing(c: Char) -> Bool {
  c.is_space()
    or is_disruptive(c)
    or unicode.is_default_ignorable(c)
    or c is '\u{2800}' | '\u{FFF9}'..='\u{FFFC}' | '\u{1D159}'
}
