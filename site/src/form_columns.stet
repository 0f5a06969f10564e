import extra/data_table

// A column whose cells the screen draws and styles itself. On a printed form the order of the rows
// means something, so it can't be sorted by.
pub fn drawn_column(field: Literal, label: Str) -> data_table.Column {
  data_table.column(field, label, cell_class: "cell-{field}", has_data: false)
}
