// What the tables share.
import fields
import extra/data_table { Column, Table }
import ../../share/rulebook { Rulebook }

// A table that has page controls only if its rows don't fit on one page.
pub view PagedTable<T: fields.Fields + Owned + Copy>(
  table: data_table.table<T>,
  label: Str,
  empty: Str = "",
  cards: Bool = true,
  cell: view(T, Text),
  ...Table,
) {
  <Table table={table} label={label} empty={empty} cards={cards} cell={cell} .../>
  if table.page_count > 1 { <data_table.Footer table={table}/> }
}

// What a row shows under each of a rulebook's inputs. A column can't name a list's item, so there's
// a field for each input that a rulebook may have.
pub data InputCells { first: Text, second: Text, third: Text }

pub InputCells is fields.Fields

pub fn InputCells.of(texts: [Text]) -> InputCells {
  InputCells { first: texts[0], second: texts.get(1) else "", third: texts.get(2) else "" }
}

// The values are text, since a table would write the number 2035 as 2,035.
pub fn InputCells.of_values(values: [Int]) -> InputCells {
  InputCells.of(values.map(value => Text("{value}")))
}

// A column for each input, for rows that have their InputCells in a field called `inputs`.
pub fn input_columns(rulebook: Rulebook) -> List<Column> {
  names = ["inputs.first", "inputs.second", "inputs.third"]
  List.filled_by(rulebook.inputs.size, at => {
    data_table.column(names[at], rulebook.inputs[at].name, sortable: false)
  })
}
