// A rulebook's parts, and other figures, in words.
import locale
import ../../share/name_display
import ../../share/points { points_per_catch, points_per_miss }
import ../../share/rulebook { Condition, Rulebook }
import ../../src/scoring { Ties }

pub fn condition_text(condition: Condition) -> Text {
  match (condition.low, condition.high) {
    (none, none) => "any"
    (some(low), none) => "{low} or more"
    (none, some(high)) => "up to {high}"
    (some(low), some(high)) => range_text(low, high)
  }
}

pub fn range_text(low: Int, high: Int) -> Text {
  if low == high { "{low}" } else { "{low} to {high}" }
}

// As in "Weight 4 to 9, Zone 2".
pub fn ranges_text(rulebook: Rulebook, lows: [Int], highs: [Int]) -> Text {
  parts =
    List.filled_by(lows.size, at => "{rulebook.inputs[at].name} {range_text(lows[at], highs[at])}")
  parts.join(", ")
}

pub fn values_text(rulebook: Rulebook, values: [Int]) -> Text {
  ranges_text(rulebook, values, values)
}

// Names the line of a rulebook that gives the answer for these values.
pub fn deciding_line(rulebook: Rulebook, values: [Int]) -> Text {
  if rulebook.deciding_rule(values) is some(at) { "rule {at + 1}" } else { "the last line" }
}

pub fn bugs(count: Int) -> Text { count.with_noun("bug", "bugs") }

// As in "#2, #3".
pub fn bug_numbers(numbers: [Int]) -> Text { numbers.map(number => "#{number}").join(", ") }

pub const scoring_text = "A catch scores {points_per_catch} points, and {points_per_miss} more for each tester who missed that bug."

pub table ties_text(ties: Ties) -> Str {
  :shared      => "This round goes by points alone, so testers with equal points share a place."
  :fewer_cases => "On equal points, whoever needed fewer cases comes first. That counts every case up to the last that caught a new bug, wrong ones too."
}

const max_names = 4

// As in "Ann, Bo, Cy, and 5 others".
pub fn roll_call(names: [Text]) -> Text {
  if names.is_empty() { return "Nobody" }
  if names.size <= max_names { return name_list(names) }
  name_list(names[..max_names - 1] + [Text("{names.size - max_names + 1} others")])
}

pub fn name_list(names: [Text]) -> Text {
  locale.list(List.filled_by(names.size, at => {
    if names.get(at + 1) is some(next) {
      name_display.set_apart(names[at], next)
    } else {
      copy names[at]
    }
  }))
}

pub fn ordinal(place: Int) -> Text {
  suffix: Str = match place % 10 {
    _ if 11 <= place % 100 <= 13 => "th"
    1 => "st"
    2 => "nd"
    3 => "rd"
    else => "th"
  }

  "{place}{suffix}"
}
