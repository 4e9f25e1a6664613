// The format characters of Unicode 17 that aren't default ignorable, and U+FFFC.
fn is_also_nothing(code: Int) -> Bool {
  code is 0x600..=0x605 | 0x6dd | 0x70f | 0x890 | 0x891 | 0x8e2 | 0xfff9..=0xfffc
    or code is 0x110bd | 0x110cd | 0x13430..=0x1343f
}

test "every character counts as nothing, as a space or as itself" {
  set_time_limit(2m)
  for code in 0..=0x10ffff {
    character = Char.of(code) else continue
    written = "a{character}b"
    expected: Text = if unicode.is_default_ignorable(character) or is_also_nothing(code) {
      "ab"
    } else if character.is_space() or code == 0x2800 {
      "a b"
    } else {
      written
    }

    expect (code.hex(4), comparable(written)) == (code.hex(4), expected)
  }
}
