// What the tables share.
import fields
import extra/data_table { Column, Table }
import ../../share/rulebook { Rulebook }

// A table that has page controls only if its rows don't fit on one page.
pub view PagedTable<T: fields.Fields + Owned + Copy>(
  table: data_table.table<T>,
  label: Str,
  empty: Str = "",
  cards: Bool = true,
  cell: view(T, Text),
  ...Table,
) {
  <Table table={table} label={label} empty={empty} cards={cards} cell={cell} .../>
  if table.page_count > 1 { <data_table.Footer table={table}/> }
}

// A column for each of a rulebook's inputs. A column can't name a list's item, so each row has the
// fields `input_1` to `input_3`. In a record of their own, they'd be slower to sort and search.
pub fn input_columns(rulebook: Rulebook) -> List<Column> {
  List.filled_by(rulebook.inputs.size, at => {
    data_table.column("input_{at + 1}", rulebook.inputs[at].name, sortable: false)
  })
}

// What goes in those three fields. They're blank for the inputs that a rulebook doesn't have.
pub fn input_cells(texts: [Text]) -> (Text, Text, Text) {
  (texts[0], texts.get(1) else "", texts.get(2) else "")
}

// The same for a case's values. They become text, since a table would write 2035 as 2,035.
pub fn value_cells(values: [Int]) -> (Text, Text, Text) {
  input_cells(values.map(value => Text("{value}")))
}
