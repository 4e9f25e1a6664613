// A rulebook is a decision table over a few whole numbers. The first rule that matches gives the
// answer.

pub const max_inputs = 3
pub const max_rules = 12

// A form shows the message that follows each `where`.
pub type Number = Int where -9_999 <= it <= 9_999, "Use a whole number from -9,999 to 9,999."

pub type InputName = Text
  where not it.is_blank() and it.char_count() <= 30, "Enter a name of up to 30 characters."

pub type Answer = Text
  where not it.is_blank() and it.char_count() <= 30, "Enter an answer of up to 30 characters."

// A value for each of a rulebook's inputs, in their order.
pub type Values = List<Int>

// Its id only tells it from the others while it's edited. If that's none, its position is its id.
pub data Input { name: InputName, low: Number, high: Number, id: Int? = none }

// What a rule asks of one input. Both ends are included, and one that's none sets no limit.
pub data Condition { low: Number? = none, high: Number? = none }

// A rule has a condition for each input. Its id only tells it from the others while it's edited.
pub data Rule { key id: Int, conditions: List<Condition>, answer: Answer }

pub data Rulebook { inputs: List<Input>, rules: List<Rule>, otherwise: Answer }
  where 1 <= inputs.size <= max_inputs
    and rules.size <= max_rules
    and rules.all(rule => rule.conditions.size == inputs.size)

pub fn Condition.is_met_by(self, value: Int) -> Bool {
  (@low else value) <= value <= (@high else value)
}

pub fn Rule.matches(self, values: [Int]) -> Bool {
  claim result == every at, condition in @conditions {
    at < values.size
      and (if condition.low is some(low) { values[at] >= low })
      and (if condition.high is some(high) { values[at] <= high })
  }

  for at, condition in @conditions {
    if not (values.get(at) is some(value) and condition.is_met_by(value)) { return false }
  }

  true
}

// Returns the position of the rule that gives the answer, or none if `otherwise` does.
pub fn Rulebook.deciding_rule(self, values: [Int]) -> Size? {
  @rules.find_where(rule => rule.matches(values))
}

pub fn Rulebook.answer(self, values: [Int]) -> Str {
  from self
  claim every at, rule in @rules {
    if rule.matches(values) and every above in 0..at { not @rules[above].matches(values) } {
      result == rule.answer
    }
  }

  claim if every rule in @rules { not rule.matches(values) } { result == @otherwise }

  if @deciding_rule(values) is some(at) { @rules[at].answer } else { @otherwise }
}

// The different answers, in the order that they first appear.
pub fn Rulebook.answers(self) -> List<Answer> {
  claim every answer: Answer {
    result.has(answer) == (answer == @otherwise or any rule in @rules { rule.answer == answer })
  }

  var found = List<Answer>()
  for answer in @rules.map(rule => rule.answer) + [@otherwise] {
    if not found.has(answer) { found.push(answer) }
  }

  found
}

// ## The allowed inputs

pub fn Input.allows(self, value: Int) -> Bool { @low <= value <= @high }

pub fn Input.value_count(self) -> Int { max(0, @high - @low + 1) }

spec fn are_within(inputs: [Input], values: [Int]) -> Bool {
  values.size == inputs.size
    and every at in 0..values.size { inputs[at].low <= values[at] <= inputs[at].high }
}

pub fn Rulebook.allows(self, values: [Int]) -> Bool {
  claim result == are_within(@inputs, values)

  if values.size != @inputs.size { return false }
  for at, input in @inputs {
    if not input.allows(values[at]) { return false }
  }

  true
}

pub fn Rulebook.combination_count(self) -> Int {
  var count = 1
  for input in @inputs { count *= input.value_count() }
  count
}

// Every allowed combination of values, in order. Only ask this of a rulebook that's small enough.
pub fn Rulebook.combinations(self) -> List<Values> {
  claim every values in result { @allows(values) }
  claim every values: Values {
    if @allows(values) { result.has(values) }
  }

  var found: List<Values> = [[]]
  for done, input in @inputs {
    invariant every values in found { are_within(@inputs[..done], values) }
    invariant every values: Values {
      if @allows(values) {
        any it in found { it == values[..done] }
      }
    }

    var longer = List<Values>()
    for extended, start in found {
      invariant every values in longer { are_within(@inputs[..done + 1], values) }
      invariant every at in 0..extended {
        every value in input.low..=input.high {
          any it in longer { it == found[at] + [value] }
        }
      }

      for value in input.low..=input.high { longer.push(start + [value]) }
    }

    prove every values: Values {
      if @allows(values) {
        any it in longer { it == values[..done + 1] }
      }
    } by {
      if @allows(values) { prove values[..done + 1] == values[..done] + [values[done]] }
    }

    found = longer
  }

  found
}
