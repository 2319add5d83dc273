// What a layout is, as a list of measured rows.
part of evenness

pub data Layout { rows: List<Row>, spread: Fraction }

// Whether these are valid rows that follow one another from the gallery's start to `end`.
pub spec fn lays_out(chosen: [Row], rows: Rows, end: Int) -> Bool {
  decreases chosen.size

  last = chosen.last() else return end == 0
  last.end == end
    and is_valid_row(rows.photos, rows.screen, last.start, last.end)
    and last.has_true_height(rows.photos, rows.screen)
    and lays_out(chosen[..chosen.size - 1], rows, last.start)
}

// The positions at which these rows are cut, with both ends.
pub spec fn cuts_of(chosen: [Row]) -> List<Int> {
  claim result.size == chosen.size + 1

  last = chosen.last() else return [0]
  cuts_of(chosen[..chosen.size - 1]) + [Int(last.end)]
}

pub spec fn cuts_of_each(layouts: [Layout]) -> List<List<Int>> {
  layouts.map(layout => cuts_of(layout.rows))
}

pub spec fn Layout.has_true_spread(self, rows: Rows) -> Bool {
  opaque
  @spread.exact().is_same(spread_of(rows.photos, rows.screen, cuts_of(@rows)))
}

// The indexes of the photos that a visitor sees, reading the rows from the top.
pub spec fn photos_shown(chosen: [Row]) -> List<Int> {
  chosen.flat_map(row => range_list(row.start, row.end))
}
