import ./testing/fixtures { screen_600, squares, threes }

fn budget(photos: [Photo], screen: Screen) -> Budget? {
  budget_for(photos, screen, Allowed(photos, screen))
}

fn needed(count: Size) -> Size? { budget(squares(count), threes())?.fallbacks_needed() }

test needed {
  3 => 0
  4 => 1
  5 => 1
}

test "there's no budget without a fallback range, or without a layout" {
  expect budget(squares(3), screen_600(200, 200)) is none
  var photos = squares(4)
  for edit photo in photos { photo.is_paired_with_next = true }
  expect budget(photos, threes()) is none
}
