// LRE, RLE, PDF, LRO and RLO, and then LRI, RLI, FSI and PDI.
const direction_controls = [0x202A, 0x202B, 0x202C, 0x202D, 0x202E, 0x2066, 0x2067, 0x2068, 0x2069]

test "a word can have any character in it but a control, a line break or a direction override" {
  set_time_limit(2m)
  for code in 0..=0x10FFFF {
    c = Char.of(u32(code)) else continue
    is_refused = unicode.category(c) is :control | :line_separator | :paragraph_separator
      or direction_controls.has(code)
    expect is_readable("a{c}b") == not is_refused
  }
}

test is_readable {
  ""                                => false
  "\u{A0}\u{3000}"                  => false
  "\u{200B} \u{2800}\u{FE0F}"       => false
  "\u{115F}\u{FFA0}\u{AD}\u{E0041}" => false
  "\u{FFF9}\u{FFFC}\u{1D159}"       => false
  "\u{3164}a\u{2800}"               => true
  "\u{2801}"                        => true
  "❤\u{FE0F}"                       => true
  "דנה\u{200F}"                     => true
}
