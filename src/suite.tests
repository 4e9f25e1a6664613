import ../share/rulebook { Condition, Input, Rule }
import ../share/samples { letters_plan }
import ../share/templates { Template }
import ./planting { DrawnRule, all_faults, drawn_rulebook, plant, written_out }

fn as_text(suite: [Values]) -> Text {
  suite.map(values => values.map(value => "{value}").join(",")).join(" ")
}

test "the case that exposes most comes first, and then the lowest inputs win a tie" {
  letters = letters_plan().rulebook
  expect as_text(short_suite(letters, all_faults(letters))) == "3,4 2,1 3,5 4,1 5,1"
}

test "a case is dropped if later ones expose all that it does" {
  rulebook = Rulebook {
    inputs: [Input { name: "Weight", low: 1, high: 5 }, Input { name: "Zone", low: 1, high: 4 }],
    rules: [
      Rule { id: 1, conditions: [Condition { high: 2 }, Condition {}], answer: "$4" },
      Rule { id: 2, conditions: [Condition {}, Condition { low: 3 }], answer: "$7" },
      Rule { id: 3, conditions: [Condition { high: 4 }, Condition { low: 2 }], answer: "$8" },
    ],
    otherwise: "$9",
  }

  faults = all_faults(rulebook)
  probes = rulebook.combinations().map(values => probe_at(rulebook, faults, values))
  expect faults.size == 10
  expect as_text(best_first(probes, 10).map(it => copy it.values)) == "3,2 2,1 3,1 3,3 4,2 5,2"
  expect as_text(short_suite(rulebook, faults)) == "2,1 3,1 3,3 4,2 5,2"
}

test "of two cases that could each be spared, only the first is dropped" {
  exposed: List<List<Size>> = [[0, 1], [0, 2], [1, 2, 3]]
  probes = exposed.map(faults => Probe { values: [], exposed: faults })
  expect without_spares(probes) == probes[1..]
}

test "a third input settles a tie last" {
  var rulebook = Template.car_hire.plan().rulebook
  rulebook.rules = [
    Rule { id: 1, conditions: [Condition {}, Condition {}, Condition { low: 3 }], answer: "No" },
  ]
  expect as_text(short_suite(rulebook, all_faults(rulebook))) == "18,0,2 18,0,3"
}

expect short_suite(letters_plan().rulebook, []).is_empty()

// A slow model, from the words in NOTES.md. A square is a position among the 25 answers of a drawn
// rulebook, which run in the order that settles a tie.
fn model_suite(original: Str, copies: [Text]) -> List<Int> {
  var squares = List<Int>()
  while not missed(original, copies, squares).is_empty() {
    var best = 0
    for square in 1..25 {
      if missed(original, copies, squares + [square]).size
          < missed(original, copies, squares + [best]).size {
        best = square
      }
    }

    squares.push(best)
  }

  for square in copy squares {
    others = squares.filter(other => other != square)
    if missed(original, copies, others).is_empty() { squares = others }
  }

  squares
}

fn missed(original: Str, copies: [Text], squares: [Int]) -> List<Text> {
  copies.filter(altered => squares.all(square => altered[square] == original[square]))
}

type Count = Int where 0 <= it <= 30

test "a suite is the plain model's" (drawn: List<DrawnRule>, count: Count, seed: u64) {
  original = drawn_rulebook(drawn)
  faults = plant(original, count, seed)
  squares = model_suite(written_out(original), faults.map(fault => written_out(fault.altered)))
  expect short_suite(original, faults).map(values => values[0] * 5 + values[1]) == squares
}
