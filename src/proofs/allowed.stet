part of allowed

pub spec fn Allowed.is_for(self, photos: [Photo], screen: Screen) -> Bool {
  opaque

  @within_limits.size == photos.size
    and @not_fallback.size == photos.size
    and every start in 0..photos.size {
      tells_the_rows(@within_limits[start], @not_fallback[start], photos, screen, start)
    }
}

spec fn tells_the_rows(
  within_limits: Ends,
  not_fallback: Ends,
  photos: [Photo],
  screen: Screen,
  start: Int,
) -> Bool {
  start <= within_limits.last <= photos.size and every end in 0..=photos.size {
    is_allowed_row(photos, screen, start, end)
        == (within_limits.has(end)
          and not validity.is_inside_pair(photos, start)
          and not validity.is_inside_pair(photos, end))
      and if is_allowed_row(photos, screen, start, end) {
        is_fallback_row(photos, screen, start, end) == not not_fallback.has(end)
      }
  }
}
