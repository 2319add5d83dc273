part of listing

proof fn listed_are_layouts(plain: Rows, layouts: [Layout], screen: Screen) {
  require every layout in layouts { lays_out(layout.rows, plain, plain.photos.size) }
  require plain.screen == without_fallback(screen), validity.needs_no_fallback(plain.photos, screen)
  claim every layout in layouts { is_layout(plain.photos, screen, cuts_of(layout.rows)) } by {
    evenness.rows_make_a_run(layout.rows, plain, plain.photos.size)
    validity.same_layouts(plain.photos, screen, cuts_of(layout.rows))
  }
}
