// What has to be mended in a rulebook before a round can be played on it.
import ./rulebook { Condition, Input, Rulebook }
import ./spelling

pub const max_span = 100
pub const max_combinations = 5_000

// Returns a sentence for each problem. Each kind hides the later ones, which it may have caused.
pub fn problems(rulebook: Rulebook) -> List<Text> {
  with_ranges = range_problems(rulebook)
  if not with_ranges.is_empty() { return with_ranges }

  with_cells = spelling_problems(rulebook) + condition_problems(rulebook)
  if not with_cells.is_empty() { return with_cells }

  logic_problems(rulebook)
}

// Whether it's cheap to go through all of its combinations.
pub fn is_small(rulebook: Rulebook) -> Bool { range_problems(rulebook).is_empty() }

fn range_problems(rulebook: Rulebook) -> List<Text> {
  var found = List<Text>()
  for input in rulebook.inputs {
    if not (1 <= input.high - input.low <= max_span) {
      found.push("The highest {input.name} has to be 1 to {max_span} above the lowest.")
    }
  }

  count = rulebook.combination_count()
  if found.is_empty() and count > max_combinations {
    found.push(
      "The inputs have {count.with_commas()} combinations. Shorten their ranges to get {max_combinations.with_commas()} or fewer."
    )
  }

  found
}

// Testers couldn't tell these apart.
fn spelling_problems(rulebook: Rulebook) -> List<Text> {
  names = repeats(rulebook.inputs.map(input => Text(input.name)))
  answers = repeats(rulebook.answers().map(answer => Text(answer)))
  names.map(name => "Two inputs are called “{name}”.") + answers.map(
    answer => "The answer “{answer}” is written in two ways. Check its capitals and spaces."
  )
}

fn repeats(texts: [Text]) -> List<Text> {
  var seen = Set<Text>(), repeated = List<Text>()
  for text in texts {
    if not seen.add(spelling.key(text)) { repeated.push(spelling.comparable(text)) }
  }

  repeated
}

fn condition_problems(rulebook: Rulebook) -> List<Text> {
  var found = List<Text>()
  for row, rule in rulebook.rules {
    for column, input in rulebook.inputs {
      if not fits(rule.conditions[column], input) {
        found.push(
          "In rule {row + 1}, {input.name} has to run from low to high, within {input.low} to {input.high}."
        )
      }
    }
  }

  found
}

fn fits(condition: Condition, input: Input) -> Bool {
  input.low <= (condition.low else input.low) <= (condition.high else input.high) <= input.high
}

fn logic_problems(rulebook: Rulebook) -> List<Text> {
  combinations = rulebook.combinations()
  used = Set.of(combinations.filter_map(values => rulebook.deciding_rule(values)))
  var found = List<Text>()
  for row in 0..rulebook.rules.size {
    if not used.has(row) {
      found.push("Rule {row + 1} never applies, since the rules above it match first.")
    }
  }

  given = Set.of(combinations.map(values => Text(rulebook.answer(values))))
  if given.size < 2 {
    found.push("Every input gets the same answer, so there's nothing to test.")
  }

  found
}
