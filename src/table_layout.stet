// Which of a table's columns there's room for. Whole columns are left out, since half of an amount
// would mislead.

// A name may be cut, but not to less than this.
pub const narrowest_name = 12

// Each column comes with the width that it needs. The optional ones are left out in turn.
pub fn columns_that_fit<Column: Equal + Plain>(
  take columns: List<(Column, Size)>,
  optional: [Column],
  width: Size,
) -> List<(Column, Size)> {
  for dropped in optional {
    // Each column is followed by a gap, or by the scrollbar.
    if columns.sum(((_, needed)) => needed + 1) <= width { break }
    columns.retain(((column, _)) => column != dropped)
  }

  columns
}
