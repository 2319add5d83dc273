// Why the layouts of valid rows are just those with the fewest fallback rows.
part of validity

// The fewest fallback rows with which allowed rows can lay out the photos from `start` on, if the
// first ends at `limit` or before it.
pub spec fn fewest_fallbacks(photos: [Photo], screen: Screen, start: Int, limit: Int) -> Int? {
  decreases (photos.size - start, limit - start)

  if start == photos.size { return 0 }
  if limit <= start or start > photos.size { return none }
  earlier = fewest_fallbacks(photos, screen, start, limit - 1)
  if not is_allowed_row(photos, screen, start, limit) { return earlier }
  rest = fewest_fallbacks(photos, screen, limit, photos.size) else return earlier
  total = rest + Int(is_fallback_row(photos, screen, start, limit))
  min(total, earlier else total)
}

pub proof fn refused_rows_save_nothing(
  photos: [Photo],
  screen: Screen,
  start: Int,
  low: Int,
  high: Int,
) {
  require low <= high,
    every end in low + 1..=high { not is_allowed_row(photos, screen, start, end) }
  decreases high - low
  claim fewest_fallbacks(photos, screen, start, high)
    == fewest_fallbacks(photos, screen, start, low)

  if low < high {
    refused_rows_save_nothing(photos, screen, start, low, high - 1)
  }
}
