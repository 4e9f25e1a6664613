import messages

expect [1, 2, 3, 4, 11, 13, 21, 112].map(ordinal).join(" ")
  == "1st 2nd 3rd 4th 11th 13th 21st 112th"

expect condition_text(Condition { low: 5, high: 5 }) == "5"

test "a long list of names ends with a count of the rest" {
  with Intl = messages.English {} {
    names: List<Text> = ["Ann", "Bo", "Cy", "Di", "Ed"]
    expect roll_call(names[..4]) == "Ann, Bo, Cy, and Di"
    expect roll_call(names) == "Ann, Bo, Cy, and 2 others"
  }
}

expect ties_text(:shared).contains("by points alone")
expect bug_numbers([2, 13]) == "#2, #13"
