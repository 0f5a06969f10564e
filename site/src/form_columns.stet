import extra/data_table

// A column whose cells the screen draws and styles itself. On a printed form the order of the rows
// means something, so it can't be sorted by.
pub fn drawn_column(field: Literal, label: Str) -> data_table.Column {
  data_table.column(field, label, cell_class: "cell-{field}", has_data: false)
}

// One page with all the rows, so that a printout has them however it's asked for. `is_paged: false`
// won't do, since that draws only the rows in view, and limits how many are printed.
pub fn one_page(row_count: Size) -> data_table.Query { data_table.Query { page_size: row_count } }
