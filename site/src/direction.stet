// A name, a title, a dish or a reason may read from right to left, and would then take the figures
// beside it along. So put one in a <bdi>, or pass it through `isolated` where there's no markup.

pub fn isolated(text: Str) -> Text {
  if text.chars.any(may_read_leftward) { "\u{2068}{text}\u{2069}" } else { text }
}

table may_read_leftward(c: Char) -> Bool {
  // The blocks that Unicode keeps for such scripts.
  '\u{590}'..='\u{8FF}' or '\u{FB1D}'..='\u{FDFF}' or '\u{FE70}'..='\u{FEFF}' => true
  '\u{10800}'..='\u{10FFF}' or '\u{1E800}'..='\u{1EFFF}' => true

  // The right-to-left mark, and the direction controls that an old name may have.
  '\u{200F}' or '\u{202A}'..='\u{202E}' or '\u{2066}'..='\u{2069}' => true
  else => false
}

test isolated {
  "José’s 🍜"  => "José’s 🍜"
  "Ali علي"    => "\u{2068}Ali علي\u{2069}"
  "𞤀𞤣𞤤𞤢𞤥"      => "\u{2068}𞤀𞤣𞤤𞤢𞤥\u{2069}"
  "Bo\u{200F}" => "\u{2068}Bo\u{200F}\u{2069}"
  "\u{202E}oB" => "\u{2068}\u{202E}oB\u{2069}"
}
