// Helpers that read a screen back, for the scenes in this folder.
import test_tabs { BrowserTab, css }

// A table's rows, each with " | " between its cells.
pub fn rows(tab: BrowserTab, table: Str) -> List<Text> {
  width = tab.count(css("{table} thead th"))
  tab.texts(css("{table} tbody tr > *")).chunks(width).map(cells => cells.join(" | "))
}

// The same for a ranking, without the second column, which has each person's picture and name.
pub fn figures(tab: BrowserTab, table: Str) -> List<Text> {
  width = tab.count(css("{table} thead th")) - 1
  cells = tab.texts(css("{table} tbody tr > :not(:nth-child(2))"))
  cells.chunks(width).map(row => row.join(" | "))
}

// The figures at the top of a screen, each with its label and its note.
pub fn stats(tab: BrowserTab) -> List<Text> {
  tab.texts(css(".stats dt, .stats dd")).chunks(3).map(parts => parts.join(" | "))
}
