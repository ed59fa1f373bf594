// Why a grid was refused. It's in a pub module for the same reason as the types in outline.stet.

pub module

pub type GridError =
  | wrong_size(columns: Int, rows: Int, soundings: Int)
  | not_finite(column: Int, row: Int)

GridError is Shown {
  fn text(self) -> Text {
    match self {
      :wrong_size(columns, rows, soundings) =>
        "{soundings} soundings don't make a grid of {columns} columns and {rows} rows"
      :not_finite(column, row) => "the sounding in column {column} of row {row} isn't finite"
    }
  }
}
