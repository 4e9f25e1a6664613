// Compares texts as a person reads them. That's for a rulebook's words, and for people's names.
import unicode

// Two texts have the same key if they differ only in capitals, spacing or undrawn characters.
pub fn key(text: Str) -> Text { unicode.name_key(as_read(text)) }

// Pasted text may have other kinds of space, and characters that aren't drawn.
pub fn as_read(text: Str) -> Text {
  drawn = unicode.split_where(text, unicode.is_default_ignorable).join("")
  unicode.words(drawn).join(" ")
}
