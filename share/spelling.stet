// Compares texts as a person would read them. That's for a rulebook's words, and for people's
// names.
import unicode

// Two texts have the same key if they differ only in capitals, spacing or undrawn characters.
pub fn key(text: Str) -> Text { unicode.name_key(comparable(text)) }

// Drops the characters that aren't drawn and evens out the spaces, since pasted text may have both.
pub fn comparable(text: Str) -> Text {
  drawn = unicode.split_where(text, counts_as_nothing).join("")
  unicode.words(drawn.replace(braille_blank, " ")).join(" ")
}

const braille_blank = "\u{2800}"
const object_replacement = '\u{fffc}'

// What's drawn depends on the font, so this goes by Unicode's own classes.
fn counts_as_nothing(character: Char) -> Bool {
  unicode.is_default_ignorable(character)
    or unicode.category(character) == :format
    or character == object_replacement
}
