import ../../share/samples { tiny_rulebook }

fn planted(rule: Size, input: Size, condition: Condition, witness: Values) -> Fault {
  var altered = tiny_rulebook()
  altered.rules[rule].conditions[input] = condition
  Fault { rule, input, altered, witness }
}

test "a moved boundary is explained" {
  fault = planted(0, 0, Condition { high: 2 }, [3, 1])
  expect what_changed(tiny_rulebook(), fault) == "Rule 1 has Weight “up to 2” instead of “up to 3”"
  expect where_it_shows(tiny_rulebook(), fault)
    == "It shows on 3 of the 27 possible inputs, within Weight 3, Zone 1 to 3."
  expect example(tiny_rulebook(), fault)
    == "At Weight 3, Zone 1, the rulebook answers “Small” by rule 1, but this copy answers “Large” by the last line."
}

test "a dropped condition is explained" {
  fault = planted(1, 1, Condition {}, [4, 1])
  expect what_changed(tiny_rulebook(), fault) == "Rule 2 ignores Zone, which should be “3 or more”"
  expect where_it_shows(tiny_rulebook(), fault)
    == "It shows on 12 of the 27 possible inputs, within Weight 4 to 9, Zone 1 to 2."
}

test "the closest miss is the one with the fewest steps to any input that shows the fault" {
  fault = planted(1, 1, Condition { low: 4 }, [4, 3])
  ann = Attempt { tester: "ann", values: [2, 2] }
  bo = Attempt { tester: "bo", values: [9, 1] }
  cy = Attempt { tester: "cy", values: [8, 3] }
  expect closest_miss(tiny_rulebook(), fault, []) is none
  expect closest_miss(tiny_rulebook(), fault, [ann, bo])
    == "bo came closest, 2 steps away at Weight 9, Zone 1."
  expect closest_miss(tiny_rulebook(), fault, [ann, cy, bo])
    == "cy tried Weight 8, Zone 3, which would have caught it, but expected the wrong answer."
}
