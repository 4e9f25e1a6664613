// A closed round, for one of its testers: what each of their cases did, and what they missed.
import fields
import extra/data_table
import ../../share/rulebook { Rulebook, Values }
import ../../src/debrief { Remark, RemarkedCase }
import ../../src/report { Debrief }
import ./my_cases { Expected }
import ./rulebook_table { input_columns }
import ./suite_view { SuiteView }
import ./wording

pub view YourRound(rulebook: Rulebook, mine: Debrief, cases_needed: Int, par: Int) {
  <h2>"Your cases"</h2>
  <RemarksTable rulebook={rulebook} cases={mine.cases}/>
  if mine.rest.is_empty() {
    <div class="alert success against-par">
      <strong>{against_par(cases_needed, par)}</strong>
      <span>"You needed {cases_needed.with_noun("case", "cases")} to catch every bug."</span>
    </div>
  } else {
    <h2>"To catch the rest"</h2>
    <SuiteView rulebook={rulebook} suite={mine.rest} label="the cases that catch the rest"/>
  }
}

fn against_par(cases_needed: Int, par: Int) -> Text {
  if cases_needed < par { return "{par - cases_needed} under par" }
  if cases_needed > par { return "{cases_needed - par} over par" }
  "Par"
}

data Line { number: Int, day: Int, values: Values, expected: Text, is_right: Bool, remark: Text }

Line is fields.Fields

view RemarksTable(rulebook: Rulebook, cases: [RemarkedCase]) {
  live columns = [data_table.column("number", "Case"), data_table.column("day", "Day")]
    + input_columns(rulebook)
    + [
      data_table.column("expected", "Expected"),
      data_table.column("remark", "Remark", sortable: false),
    ]
  live table = data_table.table(cases.map(line_of), line => "{line.number}", @columns)

  <data_table.Table table={@table} label="Your cases" class="remarks">
    view cell(line, field) {
      if field == "expected" {
        <Expected rulebook={rulebook} answer={line.expected} is_right={line.is_right}/>
      } else if line.values.get(field.to_int() else -1) is some(value) {
        "{value}"
      } else {
        {@table.cell_text(line, field)}
      }
    }
  </data_table.Table>
  if @table.page_count > 1 { <data_table.Footer table={@table}/> }
}

fn line_of(case: RemarkedCase) -> Line {
  RemarkedCase { number, day, values, expected, remark } = case
  is_right = remark is not :wrong_answer(_, _)
  Line { number, day, values, expected, is_right, remark: remark_text(remark) }
}

fn remark_text(remark: Remark) -> Text {
  match remark {
    :new_faults(numbers) =>
      "New {if numbers.size == 1 { "bug" } else { "bugs" }} {wording.bug_numbers(numbers)}"
    :nothing_new => "Nothing new"
    :exposed_nothing => "Exposed nothing"
    :wrong_answer(right, count) =>
      "Wrong answer. “{right}” would have exposed {wording.bugs(count)}."
  }
}
