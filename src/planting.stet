// Makes the faulty copies of a rulebook.
import random
import ../share/fault { Fault }
import ../share/rulebook { Condition, Number, Rulebook, Values }

// A condition that could take the place of one of a rulebook's.
data Swap { rule: Size, input: Size, condition: Condition }

// Returns `count` faults, or all that there are if that's fewer. The seed decides which, so it has
// to be a secret. The rulebook has to be small.
pub fn plant(original: Rulebook, count: Size, seed: u64) -> List<Fault> {
  claim every fault in result { fault.is_real(original) }
  claim are_all_different(original, result)
  claim every fault in result { has_one_slip(original, fault) }
  claim result.size <= count

  var swaps = all_swaps(original), rng = random.new(seed)
  rng.shuffle(edit swaps)

  combinations = original.combinations()
  var planted = List<Fault>()
  for swap in swaps {
    invariant every fault in planted { fault.is_real(original) }
    invariant are_all_different(original, planted)

    if planted.size == count { break }
    fault = try_swap(original, swap, combinations) else continue
    if planted.all(other => can_tell_apart(other, fault, combinations)) { planted.push(fault) }
  }

  planted
}

// The different faults that a small rulebook has room for. Any seed gives copies that answer alike.
pub fn all_faults(original: Rulebook) -> List<Fault> {
  plant(original, all_swaps(original).size, 0)
}

// Returns none if the swap changes no answer, as when an earlier rule hides it.
fn try_swap(original: Rulebook, swap: Swap, combinations: [Values]) -> Fault? {
  proved require every values in combinations { original.allows(values) }
  proved require swap.is_slip_in(original)
  claim if result is some(fault) { fault.is_real(original) and has_one_slip(original, fault) }

  var altered = copy original
  altered.rules[swap.rule].conditions[swap.input] = swap.condition
  witness =
    try combinations.first_where(values => altered.answer(values) != original.answer(values))
  Fault { rule: swap.rule, input: swap.input, altered, witness }
}

// The witnesses nearly always settle it, which saves going through the combinations.
fn can_tell_apart(a: Fault, b: Fault, combinations: [Values]) -> Bool {
  a.shows_at(b.altered, a.witness)
    or a.shows_at(b.altered, b.witness)
    or combinations.any(values => a.shows_at(b.altered, values))
}

fn all_swaps(original: Rulebook) -> List<Swap> {
  claim every swap in result { swap.is_slip_in(original) }

  var swaps = List<Swap>()
  for row, rule in original.rules {
    for column, written in rule.conditions {
      for condition in slips(written) { swaps.push(Swap { rule: row, input: column, condition }) }
    }
  }

  swaps
}

// The ways to get a condition wrong: to drop it, or to have one of its ends off by one.
fn slips(condition: Condition) -> List<Condition> {
  claim every slip in result { is_slip(condition, slip) }

  if condition == Condition {} { return [] }
  var found: List<Condition> = [Condition {}]
  for step in [-1, 1] {
    if moved(condition.low, step) is some(low) { found.push(Condition { ..condition, low }) }
    if moved(condition.high, step) is some(high) { found.push(Condition { ..condition, high }) }
  }

  // Nobody would write "6 to 5".
  found.filter(slip => not (slip.low is some(low) and slip.high is some(high) and low > high))
}

fn moved(end: Number?, step: Int) -> Number? { Number.of((try end) + step) }

// ## What's proved of the copies

pub spec fn are_all_different(original: Rulebook, faults: [Fault]) -> Bool {
  every later in 0..faults.size {
    every earlier in 0..later { differ(original, faults[earlier], faults[later]) }
  }
}

spec fn differ(original: Rulebook, a: Fault, b: Fault) -> Bool {
  any values: Values {
    original.allows(values) and a.altered.answer(values) != b.altered.answer(values)
  }
}

// The copy is the original, but for the one condition that the fault names.
pub spec fn has_one_slip(original: Rulebook, fault: Fault) -> Bool {
  altered = fault.altered
  altered.inputs == original.inputs
    and altered.otherwise == original.otherwise
    and altered.rules.size == original.rules.size
    and every row, rule in original.rules {
      altered.rules[row].answer == rule.answer and every column, written in rule.conditions {
        planted = altered.rules[row].conditions[column]
        if row == fault.rule and column == fault.input {
          is_slip(written, planted)
        } else {
          planted == written
        }
      }
    }
}

spec fn Swap.is_slip_in(self, original: Rulebook) -> Bool {
  @rule < original.rules.size
    and @input < original.rules[@rule].conditions.size
    and is_slip(original.rules[@rule].conditions[@input], @condition)
}

spec fn is_slip(written: Condition, planted: Condition) -> Bool {
  (planted.low is none and planted.high is none)
    or (is_off_by_one(written.low, planted.low) and planted.high == written.high)
    or (is_off_by_one(written.high, planted.high) and planted.low == written.low)
}

spec fn is_off_by_one(written: Number?, planted: Number?) -> Bool {
  written is some(was) and planted is some(now) and (now == was - 1 or now == was + 1)
}
