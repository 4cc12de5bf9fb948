// The column of names is the first.
fn place_of(column: Column) -> Int { Int(column) + 2 }

test "the columns are where style.html and set_style.html expect them" {
  expect Column.all.last_where(column => not column.needs_sets) == Column.status
  expect [Column.status, :set, :clips_in].map(column => place_of(column)) == [6, 7, 8]
}
