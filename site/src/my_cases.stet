// The table of a tester's own cases.
import fields
import extra/data_table
import ../../share/rulebook { Rulebook, Values }
import ../../src/feedback { Verdict }
import ./rulebook_table { AnswerChip, input_columns }

data Line {
  number: Int,
  day: Int,
  values: Values,
  expected: Text,
  is_right: Bool,
  exposed: Int,
  fresh: Int,
}

Line is fields.Fields

pub view MyCases(rulebook: Rulebook, verdicts: [Verdict]) {
  live columns = [data_table.column("number", "Case"), data_table.column("day", "Day")]
    + input_columns(rulebook)
    + [
      data_table.column("expected", "Expected"),
      data_table.column("exposed", "Copies exposed"),
      data_table.column("fresh", "New bugs"),
    ]
  live table = data_table.table(
    verdicts.map(line_of),
    line => "{line.number}",
    @columns,
    default_sort: "-number",
  )

  <data_table.Table
    table={@table}
    label="Your cases"
    class="my-cases"
    empty="You haven't sent a case yet."
  >
    view cell(line, field) {
      if field == "expected" {
        <Expected rulebook={rulebook} answer={line.expected} is_right={line.is_right}/>
      } else if line.values.get(field.to_int() else -1) is some(value) {
        "{value}"
      } else {
        {@table.cell_text(line, field)}
      }
    }
  </data_table.Table>
  if @table.page_count > 1 { <data_table.Footer table={@table}/> }
}

pub const wrong_remark = "(wrong)"

pub view Expected(rulebook: Rulebook, answer: Str, is_right: Bool) {
  if is_right {
    <AnswerChip rulebook={rulebook} answer={answer}/>
  } else {
    <span class="danger"><del>{answer}</del>" {wrong_remark}"</span>
  }
}

fn line_of(verdict: Verdict) -> Line {
  Verdict { number, day, values, expected, right_answer, exposed, fresh } = verdict
  Line { number, day, values, expected, is_right: expected == right_answer, exposed, fresh }
}
