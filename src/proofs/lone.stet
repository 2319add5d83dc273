// Why a gallery whose rows are all set apart has at most one layout, with spread 0.
part of evenness

proof fn lone_cuts_are_everywhere(rows: Rows, cuts: [Int]) {
  require not has_counted_photo(rows), is_layout(rows.photos, rows.screen, cuts)
  claim cuts == range_list(0, rows.photos.size + 1)

  prove every i in 0..cuts.size { cuts[i] == i } by { lone_cut_is_its_index(rows, cuts, i) }
}

proof fn lone_cut_is_its_index(rows: Rows, cuts: [Int], i: Int) {
  require not has_counted_photo(rows), is_layout(rows.photos, rows.screen, cuts), 0 <= i < cuts.size
  decreases i
  claim cuts[i] == i

  if i > 0 { lone_cut_is_its_index(rows, cuts, i - 1) }
}

proof fn lone_row_comes_next(rows: Rows, chosen: [Row], at: Int) {
  spec all = all_layouts(rows.photos, rows.screen)

  require not has_counted_photo(rows), lays_out(chosen, rows, at), 0 <= at < rows.photos.size

  claim if rows.starting_at[at].first() is some(row) {
    lays_out(chosen + [row], rows, at + 1)
  } else {
    all.size == 0
  }

  if rows.starting_at[at].first() is some(row) {
    unfold validity.is_allowed_row(rows.photos, rows.screen, at, row.end)
  } else if all.first() is some(cuts) {
    validity.all_layouts_is_exact(rows.photos, rows.screen, cuts)
    lone_cuts_are_everywhere(rows, cuts)
    prove is_valid_row(rows.photos, rows.screen, cuts[at], cuts[at + 1])
  }
}

proof fn lone_layout_is_the_only_one(rows: Rows, only: List<Int>) {
  spec all = all_layouts(rows.photos, rows.screen)

  require not has_counted_photo(rows), is_layout(rows.photos, rows.screen, only)

  claim all == [only]

  prove every cuts in all { cuts == only } by {
    validity.all_layouts_is_exact(rows.photos, rows.screen, cuts)
    lone_cuts_are_everywhere(rows, cuts)
  }
}

proof fn lone_rows_have_no_height(rows: Rows, cuts: [Int]) {
  require not has_counted_photo(rows)
  require every i in 1..cuts.size { is_valid_row(rows.photos, rows.screen, cuts[i - 1], cuts[i]) }
  decreases cuts.size
  claim tallest_height(rows.photos, rows.screen, cuts) == Ratio { above: 0, below: 1 }
  claim shortest_height(rows.photos, rows.screen, cuts) == Ratio { above: 0, below: 1 }

  if cuts.size >= 2 { lone_rows_have_no_height(rows, cuts[..cuts.size - 1]) }
}
