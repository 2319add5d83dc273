// Why the layouts of valid rows are just those with the fewest fallback rows.
part of validity

pub proof fn refused_rows_save_nothing(
  photos: [Photo],
  screen: Screen,
  start: Int,
  low: Int,
  high: Int,
) {
  require low <= high,
    every end in low + 1..=high { not is_allowed_row(photos, screen, start, end) }
  decreases high - low
  claim fewest_fallbacks(photos, screen, start, high)
    == fewest_fallbacks(photos, screen, start, low)

  if low < high {
    refused_rows_save_nothing(photos, screen, start, low, high - 1)
  }
}

// The fewest fallback rows from `start` on, if the row `start..end` is allowed and comes first.
spec fn fewest_through(photos: [Photo], screen: Screen, start: Int, end: Int) -> Int? {
  if not is_allowed_row(photos, screen, start, end) { return none }
  rest = fewest_fallbacks(photos, screen, end, photos.size) else return none
  rest + Int(is_fallback_row(photos, screen, start, end))
}

proof fn no_row_saves_more(photos: [Photo], screen: Screen, start: Int, end: Int, limit: Int) {
  require end <= limit
  decreases limit - end
  claim if fewest_through(photos, screen, start, end) is some(total) {
    fewest_fallbacks(photos, screen, start, limit) is some(fewest) and fewest <= total
  }

  if end < limit { no_row_saves_more(photos, screen, start, end, limit - 1) }
}

// Where a first row that gives the fewest ends.
spec fn best_end(photos: [Photo], screen: Screen, start: Int, limit: Int) -> Int {
  decreases limit - start
  claim if start < photos.size {
    fewest_through(photos, screen, start, result) == fewest_fallbacks(photos, screen, start, limit)
  }

  if limit <= start { return start }
  if fewest_through(photos, screen, start, limit)
      == fewest_fallbacks(photos, screen, start, limit) {
    return limit
  }

  best_end(photos, screen, start, limit - 1)
}

proof fn fewest_give_a_run(photos: [Photo], screen: Screen, start: Int) {
  decreases photos.size - start
  require is_valid_cut(photos, screen, start)
  claim if fewest_fallbacks(photos, screen, start, photos.size) is not none {
    connects(photos, screen, start, photos.size)
  }

  if start < photos.size and fewest_fallbacks(photos, screen, start, photos.size) is not none {
    end = best_end(photos, screen, start, photos.size)
    fewest_give_a_run(photos, screen, end)
  }
}

proof fn valid_cut_is_connected(photos: [Photo], screen: Screen, position: Int) {
  require is_valid_cut(photos, screen, position)
  decreases position
  claim connects(photos, screen, 0, position)

  connects_by_last_row(photos, screen, 0, position)
  prove every last in 0..position {
    if is_valid_cut(photos, screen, last) { connects(photos, screen, 0, last) }
  } by {
    valid_cut_is_connected(photos, screen, last)
  }
}

proof fn valid_just_with_fewest(photos: [Photo], screen: Screen, cuts: [Int], start: Int) {
  spec fewest = fewest_fallbacks(photos, screen, start, photos.size)

  decreases cuts.size

  claim if is_run(photos, screen, cuts, start, photos.size) {
    is_allowed_from(photos, screen, cuts, start)
  }

  claim if is_allowed_from(photos, screen, cuts, start) {
    fewest is some(count) and count <= fallback_count(photos, screen, cuts)
  }

  claim if is_allowed_from(photos, screen, cuts, start)
      and is_valid_cut(photos, screen, start)
      and fewest_fallbacks(photos, screen, 0, photos.size) is not none {
    is_run(photos, screen, cuts, start, photos.size)
      == (fewest == fallback_count(photos, screen, cuts))
  }

  if cuts.size >= 2 and is_allowed_from(photos, screen, cuts, start) {
    valid_just_with_fewest(photos, screen, cuts[1..], cuts[1])
    no_row_saves_more(photos, screen, start, cuts[1], photos.size)

    // A run is a valid first row, and then a run from its end.
    prove is_run(photos, screen, cuts, start, photos.size)
      == (is_valid_row(photos, screen, start, cuts[1])
        and is_run(photos, screen, cuts[1..], cuts[1], photos.size))
  }
}

proof fn fallbacks_are_counted_just_with_a_layout(photos: [Photo], screen: Screen) {
  claim (fallbacks_needed(photos, screen) is not none)
    == (screen.fallback is not none and has_layout(photos, screen))

  layout_connects_the_ends(photos, screen)
  fewest_give_a_run(photos, screen, 0)
  valid_just_with_fewest(photos, screen, route(photos, screen, 0, photos.size), 0)
}

proof fn fewest_stays_at_0(photos: [Photo], screen: Screen, position: Int) {
  require is_valid_cut(photos, screen, position), fallbacks_needed(photos, screen) == 0
  decreases position
  claim fewest_fallbacks(photos, screen, position, photos.size) == 0

  prove every last in 0..position {
    if is_valid_cut(photos, screen, last) {
      fewest_fallbacks(photos, screen, last, photos.size) == 0
    }
  } by {
    fewest_stays_at_0(photos, screen, last)
  }
}

pub proof fn no_fallback_row_unless_needed(photos: [Photo], screen: Screen, start: Int, end: Int) {
  require is_valid_row(photos, screen, start, end)
  claim if fallbacks_needed(photos, screen) == 0 { not is_fallback_row(photos, screen, start, end) }

  if fallbacks_needed(photos, screen) == 0 { fewest_stays_at_0(photos, screen, start) }
}
