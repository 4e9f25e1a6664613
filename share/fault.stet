// A faulty copy of a rulebook, and the cases that catch one.
import json { Json }
import ./rulebook { Answer, Condition, Rulebook, Values }

// `altered` is the rulebook with one condition changed, which `rule` and `input` give the place of.
// `witness` is the first combination that it answers differently.
pub data Fault { rule: Size, input: Size, altered: Rulebook, witness: Values }

// Whoever may see a fault gets all of it, and their page works out the explanation.
pub Fault is Json

// `day` is the day of the round that it was sent on, counting from 1.
pub data Case { values: Values, expected: Answer, day: Int }

// The condition at the fault's place, in the original or in the copy.
pub fn Fault.condition_in(self, rulebook: Rulebook) -> Condition {
  rulebook.rules[@rule].conditions[@input]
}

pub fn Fault.shows_at(self, original: Rulebook, values: [Int]) -> Bool {
  @altered.answer(values) != original.answer(values)
}

// Whether the witness shows that the copy differs from the original on an allowed input.
pub fn Fault.is_real(self, original: Rulebook) -> Bool {
  claim result
    == (original.allows(@witness) and @altered.answer(@witness) != original.answer(@witness))

  original.allows(@witness) and @shows_at(original, @witness)
}

pub fn Case.is_right(self, original: Rulebook) -> Bool { @expected == original.answer(@values) }

// As with a real test, a case catches a copy if the original passes it and the copy fails it.
pub fn Case.catches(self, original: Rulebook, fault: Fault) -> Bool {
  claim result
    == (original.answer(@values) == @expected and fault.altered.answer(@values) != @expected)

  @is_right(original) and fault.shows_at(original, @values)
}
