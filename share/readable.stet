// What people can see of a text.
import unicode

// Whether a character leaves no mark. Unicode lists most of them, and the rest are named here: the
// blank Braille cell, the annotation and object placeholders, and the null notehead.
pub fn shows_nothing(c: Char) -> Bool {
  c.is_space()
    or c.is_unsafe_to_print()
    or unicode.is_default_ignorable(c)
    or c is '\u{2800}' | '\u{FFF9}'..='\u{FFFC}' | '\u{1D159}'
}
