// Texts as a person reads them. That's for a rulebook's words, and for people's names.
import unicode

// Two texts have the same key if they differ only in capitals, spacing or undrawn characters.
pub fn key(text: Str) -> Text { unicode.name_key(as_read(text)) }

// Pasted text may have other kinds of space, and characters that aren't drawn.
pub fn as_read(text: Str) -> Text {
  drawn = unicode.split_where(text, counts_as_nothing).join("")
  unicode.words(drawn.replace(braille_blank, " ")).join(" ")
}

const braille_blank = "\u{2800}"
const object_replacement = '\u{fffc}'

// What's drawn depends on the font, so this goes by Unicode's own classes.
fn counts_as_nothing(character: Char) -> Bool {
  unicode.is_default_ignorable(character)
    or unicode.category(character) == :format
    or character == object_replacement
}

// A person's name without the direction controls, which could turn it or the words after it around.
// Joiners and the like stay, since Persian and emoji need them.
pub fn as_shown(name: Str) -> Text {
  claim utf8_chars(result)
    == utf8_chars(name).filter(code => not (0x202a <= code <= 0x202e or 0x2066 <= code <= 0x2069))

  var shown = ""
  for character in name.chars {
    if character is not '\u{202a}'..='\u{202e}' | '\u{2066}'..='\u{2069}' {
      shown.push_char(character)
    }
  }

  shown
}
