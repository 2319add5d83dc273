// What a valid row is, in the terms that the claims use. None of this runs, and it calls no code.
import ./gallery { Photo, Screen }

// A height at which each of the photos `start..end` has a whole width: the product of their
// heights.
pub spec fn common_height(photos: [Photo], start: Int, end: Int) -> Int {
  decreases end - start
  claim result >= 1

  if not (0 <= start < end <= photos.size) { return 1 }
  common_height(photos, start, end - 1) * photos[end - 1].height
}

// The sum of those photos' widths, when each is scaled to `common_height`.
pub spec fn joint_width(photos: [Photo], start: Int, end: Int) -> Int {
  decreases end - start
  claim result >= 0, if 0 <= start < end <= photos.size { result >= 1 }

  if not (0 <= start < end <= photos.size) { return 0 }
  last = photos[end - 1]
  joint_width(photos, start, end - 1) * last.height
    + common_height(photos, start, end - 1) * last.width
}

// A row's height is this divided by its `joint_width`.
pub spec fn height_numerator(photos: [Photo], screen: Screen, start: Int, end: Int) -> Int {
  (screen.width - screen.gap * (end - start - 1)) * common_height(photos, start, end)
}

pub spec fn is_too_short(photos: [Photo], screen: Screen, start: Int, end: Int) -> Bool {
  height_numerator(photos, screen, start, end) < screen.min_height * joint_width(photos, start, end)
}

pub spec fn is_too_tall(photos: [Photo], screen: Screen, start: Int, end: Int) -> Bool {
  height_numerator(photos, screen, start, end) > screen.max_height * joint_width(photos, start, end)
}

pub spec fn is_inside_pair(photos: [Photo], position: Int) -> Bool {
  0 < position < photos.size and photos[position - 1].is_paired_with_next
}

pub spec fn is_valid_row(photos: [Photo], screen: Screen, start: Int, end: Int) -> Bool {
  opaque

  claim if result { 0 <= start < end <= photos.size }

  0 <= start < end <= photos.size
    and not is_too_short(photos, screen, start, end)
    and not is_too_tall(photos, screen, start, end)
    and not is_inside_pair(photos, start)
    and not is_inside_pair(photos, end)
    and (end == start + 1 or every at in start..end { not photos[at].is_alone })
}
