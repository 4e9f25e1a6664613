// The editor's fields for a rulebook's inputs and rules.
import editing { Draft }
import icons { Icon }
import extra/sortable { Sortable }
import widgets/dialog
import ../../share/rulebook { max_inputs, max_rules }
import ../../share/sheet { Cell, Column, Grid, Row }
import ./layout { Field }

fn new_id() -> Int { Random.below(1 << 50) }

fn id_in(part: Draft<Int>) -> Int {
  part.value() else panic("each row and column is given an id")
}

pub view InputFields(edit grid: Draft<Grid>) {
  fn add_input() {
    @grid.columns.push(Draft.of(Column { id: new_id(), name: "New input", low: 1, high: 5 }))
  }

  action remove_input(id: Int) {
    skip if running

    detail = "Its conditions go from every rule too."
    if not await dialog.confirm("Remove this input?", detail, accept: "Remove it") { return }
    @grid.columns.retain(column => id_in(column.id) != id)
  }

  <section>
    <h2>"Inputs"</h2>
    for i, column in @grid.columns {
      <div class="input-row">
        <Field label="Input {i + 1}" value={edit @grid.columns[i].name} required/>
        <Field
          label="Lowest"
          aria-label="Lowest of input {i + 1}"
          type="number"
          value={edit @grid.columns[i].low}
          required
        />
        <Field
          label="Highest"
          aria-label="Highest of input {i + 1}"
          type="number"
          value={edit @grid.columns[i].high}
          required
        />
        <RemoveButton
          aria-label="Remove input {i + 1}"
          disabled={@grid.columns.size == 1}
          on.click={remove_input(id_in(column.id))}
        />
      </div>
    }
    if @grid.columns.size < max_inputs {
      <div>
        <button type="button" on.click={add_input()}>
          <Icon name={icons.plus}/>"Add an input"
        </button>
      </div>
    }
  </section>
}

data Heading { key id: Int, name: Text }

pub view RuleFields(edit grid: Draft<Grid>) {
  live ids = @grid.rows.map(rule => id_in(rule.id))
  live headings =
    @grid.columns.map(column => Heading { id: id_in(column.id), name: column.name.text() })

  // Gives each rule a cell for each input, whichever tab added them.
  task keep_in_step {
    restart on @grid

    column_ids = @headings.map(heading => heading.id)
    for edit rule in @grid.rows {
      // A removed input's cell stays in case a merge brings it back, unless it would stop the form.
      rule.cells.retain(cell => column_ids.has(id_in(cell.column_id)) or cell.value() is not none)
      for column_id in column_ids {
        if find_cell(rule, column_id) is none {
          rule.cells.push(Draft.of(Cell { row_id: id_in(rule.id), column_id }))
        }
      }
    }
  }

  fn move_rule(move: sortable.Move<Int>) {
    rule = @grid.rows.remove(move.from.index)
    @grid.rows.insert(move.to.index, rule)
  }

  <section class="stack">
    <h2>"Rules"</h2>
    <p class="muted">
      "The first rule that matches gives the answer, so drag them into order. Limits include their ends, and a blank sets no limit."
    </p>
    <Sortable
      items={@ids}
      id={id => id}
      name={id => "rule {(@ids.find(id) else 0) + 1}"}
      label="Rules"
      by_handle_only={true}
      on.move={move_rule(value)}
    >
      view row(id) {
        at = @ids.find(id) else return
        <RuleRow
          rule={edit @grid.rows[at]}
          number={at + 1}
          headings={@headings}
          on.remove={@grid.rows.retain(rule => id_in(rule.id) != id)}
        />
      }
    </Sortable>
    <div class="last-line">
      <button
        type="button"
        disabled={@ids.size >= max_rules}
        on.click={@grid.rows.add().id.set(new_id())}
      >
        <Icon name={icons.plus}/>
        "Add a rule"
      </button>
      <Field label="Answer if no rule matches" value={edit @grid.otherwise} required/>
    </div>
  </section>
}

fn find_cell(rule: Draft<Row>, column_id: Int) -> Size? {
  rule.cells.find_where(cell => id_in(cell.column_id) == column_id)
}

view RuleRow(edit rule: Draft<Row>, number: Int, headings: [Heading], on.remove) {
  <b class="rule-number">"{number}"</b>
  <div class="rule-row">
    for heading in headings {
      i = find_cell(@rule, heading.id) else continue
      <fieldset class="limits">
        <legend>{heading.name}</legend>
        <div>
          <input
            type="number"
            aria-label="Rule {number}: {heading.name} from"
            placeholder="any"
            value={edit @rule.cells[i].condition.low}
          />
        </div>
        <span class="muted">"to"</span>
        <div>
          <input
            type="number"
            aria-label="Rule {number}: {heading.name} up to"
            placeholder="any"
            value={edit @rule.cells[i].condition.high}
          />
        </div>
      </fieldset>
    }
    <div class="rule-answer">
      <Field label="Answer" aria-label="Rule {number}: Answer" value={edit @rule.answer} required/>
    </div>
    <RemoveButton aria-label="Remove rule {number}" on.click={on.remove()}/>
  </div>
}

view RemoveButton(...button) {
  <button type="button" class="ghost icon remove" ...><Icon name={icons.x}/></button>
}
