import ./rulebook { Rule }
import ./templates { Template }

// The problems of the parcel rulebook after an edit.
fn problems_after(make_edit: fn(edit Rulebook)) -> List<Text> {
  var parcels = Template.parcels.plan().rulebook
  make_edit(edit parcels)
  problems(parcels)
}

test "no template has a problem" {
  for template in Template.all { expect problems(template.plan().rulebook).is_empty() }
}

test "an input's range is short, and has at least two values" {
  expect problems_after(book => book.inputs[0].high = 101).is_empty()
  expect problems_after(book => book.inputs[0].high = each(0, 1, 102, 9_999))
    == ["The highest Weight has to be 1 to 100 above the lowest."]
}

test "there are at most 5,000 combinations" {
  expect problems_after(book => {
    book.inputs[0].high = 100
    book.inputs[1].high = 50
  }).is_empty()

  expect problems_after(book => {
    book.inputs[0].high = 100
    book.inputs[1].high = 51
  }) == ["The inputs have 5,100 combinations. Shorten their ranges to get 5,000 or fewer."]
}

test "names and answers can't differ only by capitals or spaces" {
  expect problems_after(book => book.inputs[0].name = "zone ") == ["Two inputs are called “Zone”."]
  expect problems_after(book => book.otherwise = " refused")
    == ["The answer “refused” is written in two ways. Check its capitals and spaces."]
}

test "an answer that was pasted with a no-break or zero-width space isn't a second answer" {
  pasted = each("No\u{a0}entry", "No entry\u{200b}")
  expect problems_after(book => {
    book.rules[0].answer = "No entry"
    book.otherwise = pasted
  }) == ["The answer “No entry” is written in two ways. Check its capitals and spaces."]
}

test "a condition runs upward, within its input's range" {
  wrong = each(
    Condition { low: 0 },
    Condition { high: 6 },
    Condition { low: 6 },
    Condition { low: 3, high: 2 },
  )
  expect problems_after(book => book.rules[1].conditions[1] = wrong)
    == ["In rule 2, Zone has to run from low to high, within 1 to 5."]
}

test "a rule that the earlier ones hide is a problem" {
  expect problems_after(book => book.rules.swap(0, 1))
    == ["Rule 2 never applies, since the rules above it match first."]
}

test "a rulebook has to give two answers" {
  catch_all = Rule { id: 1, conditions: [Condition {}, Condition {}], answer: "$1" }
  expected: List<Text> = ["Every input gets the same answer, so there's nothing to test."]
  expect problems_after(book => book.rules = []) == expected
  expect problems_after(book => book.rules = [catch_all]) == expected
}
