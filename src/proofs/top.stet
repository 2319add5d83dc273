part of report

proof fn listings_start_alike(
  photos: [Photo],
  screen: Screen,
  few: [List<Int>],
  many: [List<Int>],
) {
  require validity.are_the_first(photos, screen, few), validity.are_the_first(photos, screen, many)
  require few.size <= many.size
  claim true_layouts(photos, screen, few).is_prefix_of(true_layouts(photos, screen, many))

  validity.first_are_a_prefix(photos, screen, few, many)
}
