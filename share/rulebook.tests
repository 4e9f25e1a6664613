import ./templates { Template }

test "the first rule that matches gives the answer" {
  parcels = Template.parcels.plan().rulebook
  expect parcels.answer([1, 1]) == "$4" and parcels.deciding_rule([1, 1]) == 0
  expect parcels.answer([1, 3]) == "$7" and parcels.deciding_rule([1, 3]) == 1
  expect parcels.answer([25, 4]) == "Refused" and parcels.answer([25, 3]) == "$30"
}

test "a condition includes both of its ends" {
  parcels = Template.parcels.plan().rulebook
  expect [10, 11, 20, 21].map(weight => Text(parcels.answer([weight, 2])))
    == ["$9", "$14", "$14", "$19"]
}

test "if no rule matches, the last line answers" {
  parcels = Template.parcels.plan().rulebook
  expect parcels.answer([15, 5]) == "$19" and parcels.deciding_rule([15, 5]) is none
}

test "each answer is listed once" {
  expect Template.cinema.plan().rulebook.answers() == ["No entry", "Free", "$6", "$8", "$9", "$13"]
}

test "the combinations are all the allowed values, once each" {
  car_hire = Template.car_hire.plan().rulebook
  all = car_hire.combinations()
  expect car_hire.combination_count() == 63 * 13 * 4
  expect all.size == 63 * 13 * 4 and Set.of(all).size == all.size
  expect all[0] == [18, 0, 1] and all[1] == [18, 0, 2] and all[all.size - 1] == [80, 12, 4]
}
