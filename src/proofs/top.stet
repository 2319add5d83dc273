part of report

proof fn listings_start_alike(shorter: Listing, longer: Listing) {
  spec photos = longer.rows.photos
  spec screen = longer.rows.screen
  spec few = cuts_of_each(shorter.layouts)
  spec many = cuts_of_each(longer.layouts)

  require shorter.rows.photos == photos, shorter.rows.screen == screen, few.size <= many.size
  require validity.are_the_first(photos, screen, few), validity.are_the_first(photos, screen, many)

  claim true_listing(shorter).is_prefix_of(true_listing(longer))

  validity.first_are_a_prefix(photos, screen, few, many)
  layouts_start_alike(photos, screen, few, many)
}

proof fn layouts_start_alike(photos: [Photo], screen: Screen, few: [List<Int>], many: [List<Int>]) {
  require few.is_prefix_of(many)
  decreases many.size
  claim true_layouts(photos, screen, few).is_prefix_of(true_layouts(photos, screen, many))

  if few.size < many.size {
    layouts_start_alike(photos, screen, few, many[..many.size - 1])
  }
}
