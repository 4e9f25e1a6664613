// A plan as its host edits it. A rulebook matches conditions to inputs by position, which two tabs
// may disagree about. So here each condition names its input, and stays with it through a merge.
import ./plan { CasesPerDay, Days, FaultCount, Plan, Story, Title }
import ./rulebook {
  Answer, Condition, Input, InputName, Number, Rule, Rulebook, max_inputs, max_rules,
}

pub data Sheet {
  title: Title,
  story: Story,
  grid: Grid,
  fault_count: FaultCount,
  cases_per_day: CasesPerDay,
  days: Days,
}

// A rulebook, with a column for each input and a row for each rule.
pub data Grid { columns: List<Column>, rows: List<Row>, otherwise: Answer }
  where 1 <= columns.size <= max_inputs and rows.size <= max_rules,
    "A rulebook has 1 to 3 inputs, and up to 12 rules."

pub data Column { key id: Int, name: InputName, low: Number, high: Number }
pub data Row { key id: Int, cells: List<Cell>, answer: Answer }
pub data Cell { key row_id: Int, key column_id: Int, condition: Condition = Condition {} }

pub fn Sheet.of(plan: Plan) -> Sheet {
  Plan { title, story, rulebook, fault_count, cases_per_day, days } = plan
  Sheet { title, story, grid: Grid.from_rulebook(rulebook), fault_count, cases_per_day, days }
}

pub fn Sheet.plan(self) -> Plan {
  Sheet { title, story, grid, fault_count, cases_per_day, days } = self
  Plan { title, story, rulebook: grid.rulebook(), fault_count, cases_per_day, days }
}

fn Grid.from_rulebook(rulebook: Rulebook) -> Grid {
  columns = List.filled_by(rulebook.inputs.size, at => {
    Input { name, low, high, id } = rulebook.inputs[at]
    Column { id: id else at, name, low, high }
  })

  rows = rulebook.rules.map(rule => {
    cells = List.filled_by(columns.size, at => {
      Cell { row_id: rule.id, column_id: columns[at].id, condition: rule.conditions[at] }
    })

    Row { id: rule.id, cells, answer: rule.answer }
  })

  Grid { columns, rows, otherwise: rulebook.otherwise }
}

pub fn Grid.rulebook(self) -> Rulebook {
  // No condition ends up on an input that it wasn't written for.
  claim result.rules.size == @rows.size and result.inputs.size == @columns.size
  claim every across, column in @columns {
    result.inputs[across].name == column.name and every down, row in @rows {
      saved = result.rules[down].conditions[across]
      if any cell in row.cells { cell.column_id == column.id } {
        any cell in row.cells { cell.column_id == column.id and cell.condition == saved }
      } else {
        saved == Condition {}
      }
    }
  }

  inputs = List.filled_by(@columns.size, at => {
    Column { id, name, low, high } = @columns[at]
    Input { name, low, high, id: if id == at { none } else { id } }
  })

  rules = @rows.map(row => Rule {
    id: row.id,
    conditions: @columns.map(column => row.condition_on(column.id)),
    answer: row.answer,
  })

  Rulebook { inputs, rules, otherwise: @otherwise }
}

// A row that was added in one tab may have no cell for a column that was added in another.
fn Row.condition_on(self, column_id: Int) -> Condition {
  @cells.first_where(cell => cell.column_id == column_id)?.condition else Condition {}
}
