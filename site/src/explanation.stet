// Explains a fault in words: what was changed, where that shows, and who came closest to it.
import ../../share/fault { Fault }
import ../../share/rulebook { Condition, Rulebook, Values }
import ./wording

pub data Attempt { tester: Text, values: Values }

pub fn what_changed(original: Rulebook, fault: Fault) -> Text {
  (rule, input) = ("Rule {fault.rule + 1}", original.inputs[fault.input].name)
  written = wording.condition_text(fault.condition_in(original))
  planted = fault.condition_in(fault.altered)
  if planted == Condition {} { return "{rule} ignores {input}, which should be “{written}”" }
  "{rule} has {input} “{wording.condition_text(planted)}” instead of “{written}”"
}

pub fn where_it_shows(original: Rulebook, fault: Fault) -> Text {
  exposing = exposing_values(original, fault)
  var lows = copy fault.witness, highs = copy fault.witness
  for values in exposing {
    for at, value in values {
      lows[at] = min(lows[at], value)
      highs[at] = max(highs[at], value)
    }
  }

  share = "{exposing.size.with_commas()} of the {original.combination_count().with_commas()}"
  "It shows on {share} possible inputs, within {wording.ranges_text(original, lows, highs)}."
}

pub fn example(original: Rulebook, fault: Fault) -> Text {
  place = wording.values_text(original, fault.witness)
  (right, wrong) = (answer_text(original, fault.witness), answer_text(fault.altered, fault.witness))
  "At {place}, the rulebook answers {right}, but this copy answers {wrong}."
}

// For a fault that nobody caught. Returns none if there were no attempts.
pub fn closest_miss(original: Rulebook, fault: Fault, attempts: [Attempt]) -> Text? {
  exposing = exposing_values(original, fault)
  closest = try attempts.min_by(attempt => steps_to(exposing, attempt.values))
  place = wording.values_text(original, closest.values)
  steps = steps_to(exposing, closest.values)
  if steps == 0 {
    return "{closest.tester} tried {place}, which would have caught it, but expected the wrong answer."
  }

  "{closest.tester} came closest, {steps.with_noun("step", "steps")} away at {place}."
}

fn answer_text(rulebook: Rulebook, values: [Int]) -> Text {
  "“{rulebook.answer(values)}” by {wording.deciding_line(rulebook, values)}"
}

fn exposing_values(original: Rulebook, fault: Fault) -> List<Values> {
  original.combinations().filter(values => fault.shows_at(original, values))
}

// A step changes one input by 1.
fn steps_to(targets: [Values], start: [Int]) -> Int {
  var fewest = Int.max_value()
  for target in targets {
    var steps = 0
    for at, value in target { steps += (value - start[at]).abs() }
    fewest = min(fewest, steps)
  }

  fewest
}
