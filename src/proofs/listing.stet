part of listing

proof fn listed_are_layouts(plain: Rows, layouts: [Layout], screen: Screen) {
  require every layout in layouts { lays_out(layout.rows, plain, plain.photos.size) }
  require plain.screen == without_fallback(screen), validity.needs_no_fallback(plain.photos, screen)
  claim every layout in layouts { is_layout(plain.photos, screen, cuts_of(layout.rows)) } by {
    evenness.rows_make_a_run(layout.rows, plain, plain.photos.size)
    validity.same_layouts(plain.photos, screen, cuts_of(layout.rows))
  }
}

proof fn row_lies_between_its_cuts(chosen: [Row], rows: Rows, end: Int, at: Int) {
  require lays_out(chosen, rows, end), 0 <= at < chosen.size
  decreases chosen.size
  claim chosen[at].has_true_height(rows.photos, rows.screen)
  claim cuts_of(chosen)[at] == chosen[at].start and cuts_of(chosen)[at + 1] == chosen[at].end

  last = chosen.size - 1
  evenness.rows_make_a_run(chosen[..last], rows, chosen[last].start)
  if at < last {
    row_lies_between_its_cuts(chosen[..last], rows, chosen[last].start, at)
  }
}

proof fn fitting_rows_need_no_range(chosen: [Row], rows: Rows) {
  spec cuts = cuts_of(chosen)

  require rows.screen.alone is none, lays_out(chosen, rows, rows.photos.size)

  claim if rows.screen.fallback_includes_rows() {
    has_layout(rows.photos, without_fallback(rows.screen))
      == every row in chosen { not row.is_outside(rows.screen.rows) }
  }

  if not rows.screen.fallback_includes_rows() { return }
  evenness.rows_make_a_run(chosen, rows, rows.photos.size)
  validity.one_layout_shows_the_need(rows.photos, rows.screen, cuts)
  prove every at, row in chosen {
    row.is_outside(rows.screen.rows)
      == is_outside_rows(rows.photos, rows.screen, cuts[at], cuts[at + 1])
  } by {
    row_lies_between_its_cuts(chosen, rows, rows.photos.size, at)
    outside_compares_truly(row, rows.photos, rows.screen)
  }
}
