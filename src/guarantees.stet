// Proofs that the definitions in validity.stet keep whole rules of NOTES.md. Their lemmas are in
// proofs/.
part of validity

// `all_layouts` has every valid layout and nothing else, and has none of them twice.
pub proof fn all_layouts_is_exact(photos: [Photo], screen: Screen, cuts: List<Int>) {
  claim all_layouts(photos, screen).count_of(cuts)
    == if is_layout(photos, screen, cuts) { 1 } else { 0 }

  listed_once(photos, screen, 0, photos.size, cuts)
}

// The valid layouts are just the allowed ones than which no other has fewer fallback rows, and the
// number that's said to be needed is theirs.
pub proof fn layouts_have_fewest_fallbacks(photos: [Photo], screen: Screen, cuts: [Int]) {
  require photos.size < Size.max_items()
  claim is_layout(photos, screen, cuts)
    == (is_allowed_from(photos, screen, cuts, 0) and every other: List<Int> {
      if is_allowed_from(photos, screen, other, 0) {
        fallback_count(photos, screen, cuts) <= fallback_count(photos, screen, other)
      }
    })

  claim if is_layout(photos, screen, cuts) and screen.fallback is not none {
    fallbacks_needed(photos, screen) == fallback_count(photos, screen, cuts)
  }

  valid_just_with_fewest(photos, screen, cuts, 0)
  if not is_allowed_from(photos, screen, cuts, 0) { return }
  fewest_give_a_run(photos, screen, 0)
  valid_just_with_fewest(photos, screen, route(photos, screen, 0, photos.size), 0)
  prove every other: List<Int> {
    if is_layout(photos, screen, cuts) and is_allowed_from(photos, screen, other, 0) {
      fallback_count(photos, screen, cuts) <= fallback_count(photos, screen, other)
    }
  } by {
    valid_just_with_fewest(photos, screen, other, 0)
  }
}

// On a screen that has `fallback` and a layout, a row is valid just if some valid layout has it. On
// any other, it's valid just if it's allowed.
pub proof fn valid_rows_are_those_of_valid_layouts(
  photos: [Photo],
  screen: Screen,
  start: Int,
  end: Int,
) {
  require photos.size < Size.max_items()
  claim is_valid_row(photos, screen, start, end)
    == if screen.fallback is not none and has_layout(photos, screen) {
      any cuts in all_layouts(photos, screen) { has_row(cuts, start, end) }
    } else {
      is_allowed_row(photos, screen, start, end)
    }

  fallbacks_are_counted_just_with_a_layout(photos, screen)
  if fallbacks_needed(photos, screen) is none { return }
  if is_valid_row(photos, screen, start, end) {
    valid_cut_is_connected(photos, screen, start)
    fewest_give_a_run(photos, screen, end)
    used_row_is_in_a_layout(photos, screen, start, end)
  } else {
    prove every cuts in all_layouts(photos, screen) { not has_row(cuts, start, end) } by {
      all_layouts_is_exact(photos, screen, cuts)
    }
  }
}

// The row of a photo that needs a row alone is never a fallback row, on any screen.
pub proof fn lone_photo_has_no_fallback_row(photos: [Photo], screen: Screen, start: Int, end: Int) {
  require is_allowed_row(photos, screen, start, end), any at in start..end { photos[at].is_alone }
  claim not is_fallback_row(photos, screen, start, end)
}

// The valid layouts are the same as if a lone row outside `rows` were a fallback row. So the
// count, the unavoidable breaks and whether there's a layout are the same too.
pub proof fn lone_rows_favor_no_layout(photos: [Photo], screen: Screen, cuts: [Int]) {
  require screen.fallback is not none, photos.size < Size.max_items()
  claim is_layout(photos, screen, cuts)
    == (is_allowed_from(photos, screen, cuts, 0) and every other: List<Int> {
      if is_allowed_from(photos, screen, other, 0) {
        outside_count(photos, screen, cuts) <= outside_count(photos, screen, other)
      }
    })

  layouts_have_fewest_fallbacks(photos, screen, cuts)
  if not is_allowed_from(photos, screen, cuts, 0) { return }
  lone_rows_add_the_same(photos, screen, cuts, 0)

  // Every layout has the same lone rows, so counting them adds the same to each.
  prove every other: List<Int> {
    if is_allowed_from(photos, screen, other, 0) {
      outside_count(photos, screen, other)
        == fallback_count(photos, screen, other) + lone_outside_count(photos, screen, 0)
    }
  }
}

// A screen only has no layout if no number of fallback rows gives one. Then every allowed row is
// valid, so what's blamed doesn't depend on that number either.
pub proof fn blame_allows_any_fallbacks(
  photos: [Photo],
  screen: Screen,
  cuts: [Int],
  start: Int,
  end: Int,
) {
  require not has_layout(photos, screen)
  claim not is_allowed_from(photos, screen, cuts, 0)
  claim is_valid_row(photos, screen, start, end) == is_allowed_row(photos, screen, start, end)

  layout_connects_the_ends(photos, screen)
  valid_just_with_fewest(photos, screen, cuts, 0)
  fewest_give_a_run(photos, screen, 0)
}

// If a screen has a layout without its fallback range, that range changes neither the count, nor
// the unavoidable breaks, nor which layouts come first and in what order. Their spreads and marks
// are the same too.
pub proof fn unneeded_fallback_changes_nothing(
  photos: [Photo],
  screen: Screen,
  listed: [List<Int>],
  cuts: List<Int>,
) {
  spec without = without_fallback(screen)

  require has_layout(photos, without)

  claim all_layouts(photos, screen).size == all_layouts(photos, without).size
  claim unavoidable_positions(photos, screen, photos.size)
    == unavoidable_positions(photos, without, photos.size)
  claim are_the_first(photos, screen, listed) == are_the_first(photos, without, listed)
  claim spread_of(photos, screen, cuts) == spread_of(photos, without, cuts)
  claim sets_lone_rows_apart(photos, screen) == sets_lone_rows_apart(photos, without)
  claim if is_layout(photos, screen, cuts) { fallback_count(photos, screen, cuts) == 0 } by {
    has_no_fallback_row(photos, screen, cuts)
  }

  same_count(photos, screen)
  same_breaks(photos, screen)
  same_order(photos, screen, listed)
  same_heights(photos, screen, cuts)
}
