// Shows a person's name so that it can't change how the words and figures around it read.

// A person's name without the direction controls, which could turn it or the words after it around.
// Joiners and the like stay, since Persian and emoji need them.
pub fn without_controls(name: Str) -> Text {
  claim utf8_chars(result)
    == utf8_chars(name).filter(code => not (0x202a <= code <= 0x202e or 0x2066 <= code <= 0x2069))

  var shown = ""
  for character in name.chars {
    if character is not '\u{202a}'..='\u{202e}' | '\u{2066}'..='\u{2069}' {
      shown.push_char(character)
    }
  }

  shown
}

// A browser would draw any digits or right-to-left letters that follow a right-to-left name as part
// of it. So unless what's `next` begins with a Latin letter, this ends the name with an unseen
// mark.
pub fn set_apart(name: Str, next: Str) -> Text {
  is_safe =
    next.bytes.first() is some('a'..='z' | 'A'..='Z') or not name.chars.any(is_right_to_left)
  if is_safe { name } else { "{name}{left_to_right_mark}" }
}

const left_to_right_mark = "\u{200e}"

// These are the right-to-left mark, and the ranges that Unicode keeps for such scripts.
fn is_right_to_left(character: Char) -> Bool {
  Int(character) is 0x200f | 0x590..=0x8ff | 0xfb1d..=0xfdff | 0xfe70..=0xfefe | 0x10800..=0x10fff
    | 0x1e800..=0x1efff
}
