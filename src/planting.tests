import ../share/rulebook { Input, Rule }
import ../share/samples { tiny_rulebook }
import ../share/templates { Template }

test "the tiny rulebook has the six faults that were worked out by hand" (seed: u64) {
  found = plant(tiny_rulebook(), 30, seed).map(fault => {
    condition = fault.altered.rules[fault.rule].conditions[fault.input]
    "rule {fault.rule + 1}: {condition.low else 0}-{condition.high else 0} at {fault.witness[0]},{fault.witness[1]}"
  })

  expect found.sorted() == [
    "rule 1: 0-0 at 4,1",
    "rule 1: 0-2 at 3,1",
    "rule 1: 0-4 at 4,1",
    "rule 2: 0-0 at 4,1",
    "rule 2: 2-0 at 4,2",
    "rule 2: 4-0 at 4,3",
  ]
}

test "each template has as many faults as it asks for" {
  for plan in Template.all.map(template => template.plan()) {
    expect plant(plan.rulebook, plan.fault_count, 1).size == plan.fault_count
  }
}

test "the seed decides which faults are planted, and any of them can be" {
  firsts = Set.of(List.filled_by(100, seed => copy plant(tiny_rulebook(), 1, u64(seed))[0]))
  expect firsts.size == 6
}

test "each of the seed's 64 bits changes which faults are planted" {
  plan = Template.parcels.plan()
  seeds = List.filled_by(64, bit => u64(1) << bit) + [0]
  sets = Set.of(seeds.map(seed => name_of_set(plant(plan.rulebook, plan.fault_count, seed))))
  expect sets.size == 65
}

// This is the same for the same faults, whatever their order.
pub fn name_of_set(faults: [Fault]) -> Text {
  names = faults.map(fault => {
    condition = fault.condition_in(fault.altered)
    "{fault.rule} {fault.input} {condition.low else -1} {condition.high else -1}"
  })

  names.sorted().join(", ")
}

pub type End = Int where 0 <= it <= 4
pub data DrawnRule { first: (End?, End?), second: (End?, End?), answer: End }

pub fn drawn_rulebook(drawn: [DrawnRule]) -> Rulebook {
  rules = drawn[..min(drawn.size, 5)].map(rule => Rule {
    id: 0,
    conditions: [rule.first, rule.second].map(((low, high)) => Condition { low, high }),
    answer: "{rule.answer}",
  })

  Rulebook {
    inputs: [Input { name: "x", low: 0, high: 4 }, Input { name: "y", low: 0, high: 4 }],
    rules,
    otherwise: "0",
  }
}

// A slow model, which writes out all 25 answers without any of the rulebook's own functions.
pub fn written_out(book: Rulebook) -> Text {
  var answers = ""
  for x in 0..=4 {
    for y in 0..=4 {
      var answer = copy book.otherwise
      for rule in reverse book.rules {
        (first, second) = (rule.conditions[0], rule.conditions[1])
        if x < (first.low else -9) or x > (first.high else 9) { continue }
        if y < (second.low else -9) or y > (second.high else 9) { continue }
        answer = rule.answer
      }

      answers.add(answer)
    }
  }

  answers
}

test "every copy differs from the original and the others" (drawn: List<DrawnRule>, seed: u64) {
  original = drawn_rulebook(drawn)
  var seen = Set.of([written_out(original)])
  for fault in plant(original, 99, seed) { expect seen.add(written_out(fault.altered)) }
}

test "a copy only has one boundary moved by 1, or one condition dropped" (drawn: List<DrawnRule>) {
  original = drawn_rulebook(drawn)
  for fault in plant(original, 99, 1) {
    written = original.rules[fault.rule].conditions[fault.input]
    planted = fault.altered.rules[fault.rule].conditions[fault.input]
    distance = ((written.low else -9) - (planted.low else -9)).abs()
      + ((written.high else 9) - (planted.high else 9)).abs()
    expect distance == 1 or planted == Condition {}

    var mended = copy fault.altered
    mended.rules[fault.rule].conditions[fault.input] = written
    expect mended == original
  }
}

// A draft's review counts the faults with one seed, and its round plants them with another.
test "every seed has room for all the faults that there are" (drawn: List<DrawnRule>, seed: u64) {
  original = drawn_rulebook(drawn)
  var behaviors = Set.of([written_out(original)])
  for row, rule in original.rules {
    for column, written in rule.conditions {
      for condition in near_misses(written) {
        var altered = copy original
        altered.rules[row].conditions[column] = condition
        _ = behaviors.add(written_out(altered))
      }
    }
  }

  room = behaviors.size - 1
  expect all_faults(original).size == room
  for count in [room / 2, room] { expect plant(original, count, seed).size == count }
}

fn near_misses(written: Condition) -> List<Condition> {
  var found: List<Condition> = [Condition {}]
  for end in -1..=5 {
    if ((written.low else 9) - end).abs() == 1 { found.push(Condition { ..written, low: end }) }
    if ((written.high else 9) - end).abs() == 1 { found.push(Condition { ..written, high: end }) }
  }

  found.filter(it => (it.low else -9) <= (it.high else 9))
}
