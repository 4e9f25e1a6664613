// A rulebook that's small enough to work out by hand, for the other tests.
//
//     Weight 1 to 9 | Zone 1 to 3 | Answer
//     up to 3       | any         | Small
//     any           | 3 or more   | Far
//     otherwise                   | Large
//
// It has exactly six faults, which show at these inputs:
//
//     A  rule 1's weight is "up to 2"    weight 3
//     B  rule 1's weight is "up to 4"    weight 4
//     C  rule 1's weight is dropped      weight 4 to 9
//     D  rule 2's zone is "2 or more"    weight 4 to 9, zone 2
//     E  rule 2's zone is "4 or more"    weight 4 to 9, zone 3
//     F  rule 2's zone is dropped        weight 4 to 9, zone 1 to 2
import ./fault { Case }
import ./plan { Plan }
import ./rulebook { Condition, Input, Rule, Rulebook }

pub fn tiny_rulebook() -> Rulebook {
  Rulebook {
    inputs: [Input { name: "Weight", low: 1, high: 9 }, Input { name: "Zone", low: 1, high: 3 }],
    rules: [
      Rule { id: 1, conditions: [Condition { high: 3 }, Condition {}], answer: "Small" },
      Rule { id: 2, conditions: [Condition {}, Condition { low: 3 }], answer: "Far" },
    ],
    otherwise: "Large",
  }
}

// All six faults are planted, so a test knows which they are.
pub fn tiny_plan() -> Plan {
  Plan { title: "Tiny post", rulebook: tiny_rulebook(), fault_count: 6 }
}

pub fn tiny_case(weight: Int, zone: Int, expected: Str, day: Int = 1) -> Case {
  Case { values: [weight, zone], expected, day }
}

// All seven of its faults are planted. A tester can send six cases on the first day.
pub fn letters_plan() -> Plan {
  rulebook = Rulebook {
    inputs: [Input { name: "Weight", low: 1, high: 5 }, Input { name: "Zone", low: 1, high: 5 }],
    rules: [
      Rule { id: 1, conditions: [Condition { high: 2 }, Condition {}], answer: "$4" },
      Rule { id: 2, conditions: [Condition { high: 4 }, Condition { high: 4 }], answer: "$7" },
    ],
    otherwise: "$9",
  }

  Plan { title: "Letters", rulebook, fault_count: 7, cases_per_day: 6 }
}
