// A rulebook is a decision table over a few whole numbers. The first rule that matches gives the
// answer.

pub const max_inputs = 3
pub const max_rules = 12

// A form shows the message that follows each `where`.
pub type Number = Int where -9_999 <= it <= 9_999, "Use a whole number from -9,999 to 9,999."

pub type InputName = Text
  where not it.is_blank() and it.char_count() <= 30, "Enter a name of up to 30 characters."

pub type Answer = Text
  where not it.is_blank() and it.char_count() <= 30, "Enter an answer of up to 30 characters."

// A value for each of a rulebook's inputs, in their order.
pub type Values = List<Int>

pub data Input { name: InputName, low: Number, high: Number }

// What a rule asks of one input. Both ends are included, and one that's none sets no limit.
pub data Condition { low: Number? = none, high: Number? = none }

// A rule has a condition for each input. Its id only tells it from the others while it's edited.
pub data Rule { key id: Int, conditions: List<Condition>, answer: Answer }

pub data Rulebook { inputs: List<Input>, rules: List<Rule>, otherwise: Answer }
  where 1 <= inputs.size <= max_inputs
    and rules.size <= max_rules
    and rules.all(rule => rule.conditions.size == inputs.size)

pub fn Condition.is_met_by(self, value: Int) -> Bool {
  (@low else value) <= value <= (@high else value)
}

pub fn Rule.matches(self, values: [Int]) -> Bool {
  for at, condition in @conditions {
    if not (values.get(at) is some(value) and condition.is_met_by(value)) { return false }
  }

  true
}

// Returns the position of the rule that gives the answer, or none if `otherwise` does.
pub fn Rulebook.deciding_rule(self, values: [Int]) -> Size? {
  @rules.find_where(rule => rule.matches(values))
}

pub fn Rulebook.answer(self, values: [Int]) -> Str {
  from self

  if @deciding_rule(values) is some(at) { @rules[at].answer } else { @otherwise }
}
