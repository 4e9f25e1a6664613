// A short suite, as a table and on the map.
import fields
import locale
import extra/data_table
import ../../share/rulebook { Rulebook }
import ../../src/suite { SuiteCase }
import ./maps { ColoredMap, Spot, sliding_plane }
import ./plane { Square }
import ./rulebook_table { AnswerChip }
import ./tables { PagedTable, input_columns, value_cells }
import ./wording

pub view SuiteView(rulebook: Rulebook, suite: List<SuiteCase>, label: Str) {
  <div class="halves">
    <section><SuiteTable rulebook={rulebook} suite={suite} label={label}/></section>
    <section><SuiteMap rulebook={rulebook} suite={suite} label="Map of {label}"/></section>
  </div>
}

data Line { number: Int, input_1: Text, input_2: Text, input_3: Text, answer: Text, bugs: Text }

Line is fields.Fields

fn line_of(case: SuiteCase) -> Line {
  SuiteCase { number, values, answer, exposed } = case
  (input_1, input_2, input_3) = value_cells(values)
  Line { number, input_1, input_2, input_3, answer, bugs: wording.bug_numbers(exposed) }
}

view SuiteTable(rulebook: Rulebook, suite: List<SuiteCase>, label: Str) {
  live columns = [data_table.column("number", "Case", sortable: false)]
    + input_columns(rulebook)
    + [
      data_table.column("answer", "Answer", sortable: false),
      data_table.column("bugs", "Bugs exposed", sortable: false),
    ]
  live table = data_table.table(suite.map(line_of), line => "{line.number}", @columns)

  <PagedTable table={@table} label={label} class="suite compact" cards={false}>
    view cell(line, field) {
      match field {
        "number" => <span class="muted">"{line.number}"</span>
        "answer" => <AnswerChip rulebook={rulebook} answer={line.answer}/>
        else => "{@table.cell_text(line, field)}"
      }
    }
  </PagedTable>
}

view SuiteMap(rulebook: Rulebook, suite: [SuiteCase], label: Str) {
  live slider = sliding_plane(rulebook, start: suite.first()?.values else [])
  live squares = suite.filter_map(case => @slider.plane.square_of(case.values))
  live elsewhere = suite.filter(case => @slider.plane.square_of(case.values) is none)

  <ColoredMap rulebook={rulebook} slider={@slider} label={label}>
    for case in suite {
      square = @slider.plane.square_of(case.values) else continue
      <Spot class="suite-spot" square={square}>
        <span
          class="suite-pin"
          class.crowded-before={has_neighbor(@squares, square, -1)}
          class.crowded-after={has_neighbor(@squares, square, 1)}
          data-tip="Case {case.number}: {wording.values_text(rulebook, case.values)}"
        >
          "{case.number}"
        </span>
      </Spot>
    }
  </ColoredMap>
  if not @elsewhere.is_empty() and @slider.plane.held() is some(held) {
    numbers = locale.list(@elsewhere.map(case => Text("{case.number}")))
    <p class="muted elsewhere">
      "Slide {held.name} to see {if @elsewhere.size == 1 { "case" } else { "cases" }} {numbers}."
    </p>
  }
}

// Whether another square is a few columns away in this direction, where their pins could overlap.
fn has_neighbor(squares: [Square], square: Square, direction: Int) -> Bool {
  squares.any(
    other => other.row == square.row and 1 <= (other.column - square.column) * direction <= 3
  )
}
