import ../share/samples { tiny_case, tiny_rulebook }
import ./planting { plant }

test "a verdict counts the copies that a case exposed, and those that were new" {
  cases = [
    tiny_case(4, 2, "Small"),  // It's wrong, so it doesn't take B, C, D or F from the later ones.
    tiny_case(9, 1, "Large"),  // C and F
    tiny_case(4, 2, "Large"),  // B, C, D and F
    tiny_case(1, 1, "Small"),
  ]

  found = verdicts(tiny_rulebook(), plant(tiny_rulebook(), 6, 1), cases)
  expect found.map(it => (it.number, it.exposed, it.fresh))
    == [(1, 0, 0), (2, 2, 2), (3, 4, 2), (4, 0, 0)]
  expect found[0].right_answer == "Large"
}
