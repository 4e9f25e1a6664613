// The letters are the faults that share/samples.tests lists.
import ../share/samples { tiny_case, tiny_rulebook }
import ./planting { plant }

// Returns how many faults each tester caught, and their points.
fn scored(testers: List<List<Case>>) -> List<(Int, Int)> {
  entries = testers.map(cases => Entry { tester_id: "", cases })
  tiny_contest(entries).scores().map(score => (score.caught, score.points))
}

fn tiny_contest(entries: List<Entry>, ties: Ties = :fewer_cases) -> Contest {
  Contest { rulebook: tiny_rulebook(), faults: plant(tiny_rulebook(), 6, 1), entries, ties }
}

test "a catch scores 10, and 5 more for each tester who missed it" {
  ann = tiny_case(4, 2, "Large")  // B and D alone, F with Bo, and C with everyone
  bo = tiny_case(9, 1, "Large")
  cy = tiny_case(9, 3, "Far")  // E alone, and C
  expect scored([[ann], [bo], [cy]]) == [(4, 20 + 20 + 15 + 10), (2, 15 + 10), (2, 20 + 10)]
}

test "a case with the wrong answer catches nothing, even if it's a faulty copy's answer" {
  expect scored([[tiny_case(4, 2, each("Small", "Far"))]]) == [(0, 0)]
}

test "catching a fault again adds nothing, and doesn't make it less rare" {
  twice: List<Case> = [tiny_case(3, 1, "Small"), tiny_case(3, 2, "Small")]
  expect scored([twice, [tiny_case(1, 1, "Small")]]) == [(1, 15), (0, 0)]
}

expect scored([]).is_empty()

test "equal points share a place" {
  points = [20, 50, 20, 0]
  expect points.map(mine => place(mine, points)) == [2, 1, 2, 4]
}

test "the cases needed run to the last new catch, and count wrong ones and other days'" {
  cases = [
    tiny_case(4, 2, "Small"),
    tiny_case(9, 1, "Large"),  // C and F
    tiny_case(8, 1, "Large"),
    tiny_case(3, 1, "Small", day: 2),  // A
    tiny_case(3, 2, "Small", day: 2),
    tiny_case(9, 3, "Large", day: 3),
  ]

  needed = List.filled_by(7, sent => Int(tiny_contest([]).cases_needed(cases[..sent])))
  expect needed == [0, 0, 2, 2, 4, 4, 4]
}

test "fewer cases only settle a tie in a round that says so, and never outweigh points" {
  (idle, a, c_and_f) =
    (tiny_case(1, 1, "Small"), tiny_case(3, 1, "Small"), tiny_case(9, 1, "Large"))
  testers: List<List<Case>> = [[idle, a], [a, idle], [idle, a, c_and_f]]
  ties = each(Ties.shared, Ties.fewer_cases)
  contest = tiny_contest(testers.map(cases => Entry { tester_id: "", cases }), ties)
  merits = contest.scores().map(score => score.merit())
  expect merits.map(mine => place(mine, merits))
    == if ties == :shared { [2, 2, 1] } else { [3, 2, 1] }
}
