// The tables of the cases that testers have sent.
import fields
import extra/data_table { Column, DataTable }
import ../../share/rulebook { Rulebook }
import ../../src/debrief { Remark, RemarkedCase }
import ../../src/feedback { Verdict }
import ../../src/report { ShownCase }
import ./rulebook_table { AnswerChip }
import ./tables { PagedTable, input_columns, value_cells }
import ./wording

const wrong_mark = "(wrong)"

// The answer that a case expected.
view Expected(rulebook: Rulebook, answer: Str, is_right: Bool) {
  if is_right {
    <AnswerChip rulebook={rulebook} answer={answer}/>
  } else {
    <span class="danger"><del>{answer}</del>" {wrong_mark}"</span>
  }
}

// ## A tester's own cases

// `outcome` is what its tester is told of the case: counts until the close, and then a remark.
data OwnLine<T> {
  number: Int,
  day: Int,
  input_1: Text,
  input_2: Text,
  input_3: Text,
  expected: Text,
  is_right: Bool,
  outcome: T,
}

OwnLine<T: fields.Fields> is fields.Fields

view OwnCasesTable<T: fields.Fields + Owned + Copy>(
  rulebook: Rulebook,
  lines: List<OwnLine<T>>,
  outcome_columns: List<Column>,
  default_sort: Str = "",
  ...div,
) {
  live columns = [data_table.column("number", "Case"), data_table.column("day", "Day")]
    + input_columns(rulebook)
    + [data_table.column("expected", "Expected")]
    + outcome_columns
  live table =
    data_table.table(lines, line => "{line.number}", @columns, default_sort: default_sort)

  <PagedTable table={@table} label="Your cases" empty="You haven't sent a case yet." ...>
    view cell(line, field) {
      match field {
        "expected" => <Expected
          rulebook={rulebook}
          answer={line.expected}
          is_right={line.is_right}
        />
        else => "{@table.cell_text(line, field)}"
      }
    }
  </PagedTable>
}

// While the round is played, the newest case is first.
pub view VerdictsTable(rulebook: Rulebook, verdicts: [Verdict]) {
  <OwnCasesTable
    class="my-cases"
    rulebook={rulebook}
    lines={verdicts.map(verdict_line)}
    outcome_columns={[
      data_table.column("outcome.exposed", "Copies exposed"),
      data_table.column("outcome.fresh", "New bugs"),
    ]}
    default_sort="-number"
  />
}

data Counts { exposed: Int, fresh: Int }

Counts is fields.Fields

fn verdict_line(verdict: Verdict) -> OwnLine<Counts> {
  Verdict { number, day, values, expected, right_answer, exposed, fresh } = verdict
  (input_1, input_2, input_3) = value_cells(values)
  is_right = expected == right_answer
  OwnLine {
    number,
    day,
    input_1,
    input_2,
    input_3,
    expected,
    is_right,
    outcome: Counts { exposed, fresh },
  }
}

// Once it's closed, they're in the order that they were sent.
pub view RemarksTable(rulebook: Rulebook, cases: [RemarkedCase]) {
  <OwnCasesTable
    class="remarks"
    rulebook={rulebook}
    lines={cases.map(remark_line)}
    outcome_columns={[data_table.column("outcome", "Remark", sortable: false)]}
  />
}

fn remark_line(case: RemarkedCase) -> OwnLine<Text> {
  RemarkedCase { number, day, values, expected, remark } = case
  (input_1, input_2, input_3) = value_cells(values)
  is_right = remark is not :wrong_answer(_, _)
  OwnLine {
    number,
    day,
    input_1,
    input_2,
    input_3,
    expected,
    is_right,
    outcome: remark_text(remark),
  }
}

fn remark_text(remark: Remark) -> Text {
  match remark {
    :new_faults(numbers) =>
      "New {if numbers.size == 1 { "bug" } else { "bugs" }} {wording.bug_numbers(numbers)}"
    :nothing_new => "Nothing new"
    :exposed_nothing => "Exposed nothing"
    :wrong_answer(right, count) =>
      "Wrong answer. “{right}” would have exposed {wording.bugs(count)}."
  }
}

// ## Everyone's cases

// The search only reads a row's fields, so this has each cell's text as it's shown. `mark` is what
// follows the expected answer.
data SearchedLine {
  id: Text,
  tester: Text,
  day: Int,
  input_1: Text,
  input_2: Text,
  input_3: Text,
  expected: Text,
  is_right: Bool,
  mark: Text,
  bugs: Text,
}

SearchedLine is fields.Fields

const no_bugs = "None"

fn searched_line(case: ShownCase) -> SearchedLine {
  ShownCase { id, tester, day, values, expected, is_right, exposed } = case
  (input_1, input_2, input_3) = value_cells(values)
  SearchedLine {
    id,
    tester,
    day,
    input_1,
    input_2,
    input_3,
    expected,
    is_right,
    mark: if is_right { "" } else { wrong_mark },
    bugs: if exposed.is_empty() { no_bugs } else { wording.bug_numbers(exposed) },
  }
}

pub view CasesTable(rulebook: Rulebook, cases: List<ShownCase>) {
  live columns = [
    data_table.column("tester", "Tester", filter: true),
    data_table.column("day", "Day"),
  ]
    + input_columns(rulebook)
    + [
      data_table.column("expected", "Expected", also_shows: ["mark"]),
      data_table.column("bugs", "Bugs exposed", sortable: false),
    ]
  live lines = cases.map(searched_line)
  live table = data_table.table(@lines, line => line.id, @columns, default_sort: "tester")

  <DataTable
    table={@table}
    label="Everyone's cases"
    class="all-cases"
    empty="Nobody has sent a case."
  >
    view cell(line, field) {
      match field {
        "expected" => <Expected
          rulebook={rulebook}
          answer={line.expected}
          is_right={line.is_right}
        />
        "bugs" => <span class.muted={line.bugs == no_bugs}>{line.bugs}</span>
        else => "{@table.cell_text(line, field)}"
      }
    }
  </DataTable>
}
