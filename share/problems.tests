import unicode
import ./rulebook { Rule }
import ./templates { Template }

// The problems of the parcel rulebook after an edit.
fn problems_after(make_edit: fn(edit Rulebook)) -> List<Text> {
  var parcels = Template.parcels.plan().rulebook
  make_edit(edit parcels)
  problems(parcels)
}

test "no template has a problem" {
  for template in Template.all { expect problems(template.plan().rulebook).is_empty() }
}

test "an input's range is short, and has at least two values" {
  expect problems_after(book => book.inputs[0].high = 101).is_empty()
  expect problems_after(book => book.inputs[0].high = each(0, 1, 102, 9_999))
    == ["The highest Weight has to be 1 to 100 above the lowest."]
}

test "there are at most 5,000 combinations" {
  expect problems_after(book => {
    book.inputs[0].high = 100
    book.inputs[1].high = 50
  }).is_empty()

  expect problems_after(book => {
    book.inputs[0].high = 100
    book.inputs[1].high = 51
  }) == ["The inputs have 5,100 combinations. Shorten their ranges to get 5,000 or fewer."]
}

test "names and answers can't differ only by capitals or spaces" {
  expect problems_after(book => book.inputs[0].name = "zone ") == ["Two inputs are called “Zone”."]
  expect problems_after(book => book.otherwise = " refused")
    == ["The answer “refused” is written in two ways. Check its capitals and spaces."]
}

test "an answer that was pasted with a no-break or zero-width space isn't a second answer" {
  pasted = each("No\u{a0}entry", "No entry\u{200b}")
  expect problems_after(book => {
    book.rules[0].answer = "No entry"
    book.otherwise = pasted
  }) == ["The answer “No entry” is written in two ways. Check its capitals and spaces."]
}

table Space | text: Str {
  plain     | " "
  tab       | "\t"
  no_break  | "\u{a0}"
  thin      | "\u{2009}"
  narrow    | "\u{202f}"
  wide      | "\u{3000}"
  braille   | "\u{2800}"
}

table Unseen    | text: Str {
  nothing       | ""
  soft_hyphen   | "\u{ad}"
  zero_width    | "\u{200b}"
  left_to_right | "\u{200e}"
  word_joiner   | "\u{2060}"
  emoji_style   | "\u{fe0f}"
  byte_order    | "\u{feff}"
  annotation    | "\u{fff9}"
  object        | "\u{fffc}"
}

// How one character of a text is written.
data Disguise { is_capital: Bool, is_decomposed: Bool, space: Space, after: Unseen }

// Writes a text in another way that a person would read as the same words.
fn disguised(text: Str, disguises: [Disguise]) -> Text {
  var written = "", at = 0
  for character in text.chars {
    var piece = "{character}"
    if disguises.get(at) is some(disguise) {
      if character == ' ' { piece = disguise.space.text }
      if disguise.is_capital { piece = unicode.upper(piece) }
      if disguise.is_decomposed { piece = unicode.nfd(piece) }
      piece.add(disguise.after.text)
    }

    written.add(piece)
    at += 1
  }

  written
}

test "two names or answers are a problem just if they read the same" (disguises: List<Disguise>) {
  words = each("à la carte", "a la carte", "à lacarte", "à la cart")
  other = disguised(words, disguises)
  with_names = problems_after(book => {
    book.inputs[0].name = "à la carte"
    book.inputs[1].name = other
  })

  with_answers = problems_after(book => {
    book.rules[0].answer = "à la carte"
    book.otherwise = other
  })

  expect with_names.is_empty() == (words != "à la carte")
  expect with_answers.is_empty() == (words != "à la carte" or other == words)
}

test "a condition runs upward, within its input's range" {
  wrong = each(
    Condition { low: 0 },
    Condition { high: 6 },
    Condition { low: 6 },
    Condition { low: 3, high: 2 },
  )
  expect problems_after(book => book.rules[1].conditions[1] = wrong)
    == ["In rule 2, Zone has to run from low to high, within 1 to 5."]
}

test "a rule that the earlier ones hide is a problem" {
  expect problems_after(book => book.rules.swap(0, 1))
    == ["Rule 2 never applies, since the rules above it match first."]
}

test "a rulebook has to give two answers" {
  catch_all = Rule { id: 1, conditions: [Condition {}, Condition {}], answer: "$1" }
  expected: List<Text> = ["Every input gets the same answer, so there's nothing to test."]
  expect problems_after(book => book.rules = []) == expected
  expect problems_after(book => book.rules = [catch_all]) == expected
}
