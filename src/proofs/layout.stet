// Why a layout's rows and its cuts agree.
part of evenness

proof fn shows_each_photo_in_order(chosen: [Row], rows: Rows, end: Int) {
  require lays_out(chosen, rows, end)
  decreases chosen.size
  claim photos_shown(chosen) == range_list(0, end)

  if chosen.last() is some(last) {
    shows_each_photo_in_order(chosen[..chosen.size - 1], rows, last.start)
  }
}

proof fn rows_make_a_run(chosen: [Row], rows: Rows, end: Int) {
  require lays_out(chosen, rows, end)
  decreases chosen.size
  claim validity.is_run(rows.photos, rows.screen, cuts_of(chosen), 0, end)

  if chosen.last() is some(last) { rows_make_a_run(chosen[..chosen.size - 1], rows, last.start) }
}

pub proof fn row_follows_its_cuts(chosen: [Row], rows: Rows, end: Int, at: Int) {
  require lays_out(chosen, rows, end), 0 <= at < chosen.size
  decreases chosen.size
  claim is_valid_row(rows.photos, rows.screen, chosen[at].start, chosen[at].end)
  claim chosen[at].has_true_height(rows.photos, rows.screen)
  claim cuts_of(chosen[..at])[at] == chosen[at].start
  claim cuts_of(chosen[..at + 1]) == cuts_of(chosen[..at]) + [Int(chosen[at].end)]

  last = chosen.size - 1
  if at < last {
    row_follows_its_cuts(chosen[..last], rows, chosen[last].start, at)
  }
}
