// Why a fallback range changes nothing for a screen that has a layout without it.
part of validity

spec fn needs_no_fallback(photos: [Photo], screen: Screen) -> Bool {
  has_layout(photos, without_fallback(screen))
}

// Whether this row is only allowed because of the fallback range.
spec fn needs_range(photos: [Photo], screen: Screen, start: Int, end: Int) -> Bool {
  if screen.alone is none {
    is_outside_rows(photos, screen, start, end)
  } else {
    is_fallback_row(photos, screen, start, end)
  }
}

spec fn needing_count(photos: [Photo], screen: Screen, cuts: [Int]) -> Int {
  if screen.alone is none {
    outside_count(photos, screen, cuts)
  } else {
    fallback_count(photos, screen, cuts)
  }
}

proof fn same_rows(photos: [Photo], screen: Screen, start: Int, end: Int) {
  claim is_valid_row(photos, without_fallback(screen), start, end)
    == (is_allowed_row(photos, screen, start, end) and not needs_range(photos, screen, start, end))
}

proof fn same_runs(photos: [Photo], screen: Screen, cuts: [Int], start: Int) {
  spec without = without_fallback(screen)

  decreases cuts.size

  claim is_run(photos, without, cuts, start, photos.size)
    == (is_allowed_from(photos, screen, cuts, start) and needing_count(photos, screen, cuts) == 0)

  if cuts.size >= 2 and cuts[0] == start {
    same_rows(photos, screen, start, cuts[1])
    same_runs(photos, screen, cuts[1..], cuts[1])
  }
}

proof fn same_layouts(photos: [Photo], screen: Screen, cuts: List<Int>) {
  spec without = without_fallback(screen)

  require needs_no_fallback(photos, screen)

  claim is_layout(photos, screen, cuts) == is_layout(photos, without, cuts)
  claim all_layouts(photos, screen).count_of(cuts) == all_layouts(photos, without).count_of(cuts)
  claim all_layouts(photos, screen).has(cuts) == all_layouts(photos, without).has(cuts)

  known = all_layouts(photos, without)[0]
  all_layouts_is_exact(photos, without, known)
  same_runs(photos, screen, known, 0)
  valid_just_with_fewest(photos, screen, known, 0)
  same_runs(photos, screen, cuts, 0)
  if screen.fallback is none { return }
  lone_rows_add_the_same(photos, screen, known, 0)
  if is_allowed_from(photos, screen, cuts, 0) { lone_rows_add_the_same(photos, screen, cuts, 0) }
  valid_just_with_fewest(photos, screen, cuts, 0)
}

proof fn has_no_fallback_row(photos: [Photo], screen: Screen, cuts: List<Int>) {
  require needs_no_fallback(photos, screen), is_layout(photos, screen, cuts)
  claim fallback_count(photos, screen, cuts) == 0

  same_layouts(photos, screen, cuts)
  same_runs(photos, screen, cuts, 0)
  fallback_rows_are_outside(photos, screen, cuts)
}

proof fn fallback_rows_are_outside(photos: [Photo], screen: Screen, cuts: [Int]) {
  decreases cuts.size
  claim fallback_count(photos, screen, cuts) <= outside_count(photos, screen, cuts)

  if cuts.size >= 2 { fallback_rows_are_outside(photos, screen, cuts[1..]) }
}

proof fn same_count(photos: [Photo], screen: Screen) {
  spec all = all_layouts(photos, screen)
  spec all_without = all_layouts(photos, without_fallback(screen))

  require needs_no_fallback(photos, screen)

  claim all.size == all_without.size

  prove every cuts in all { all.count_of(cuts) <= 1 and all_without.has(cuts) } by {
    same_layouts(photos, screen, cuts)
    all_layouts_is_exact(photos, screen, cuts)
  }

  prove every cuts in all_without { all_without.count_of(cuts) <= 1 and all.has(cuts) } by {
    same_layouts(photos, screen, cuts)
  }

  pigeonhole(all, cuts => cuts, all_without)
  pigeonhole(all_without, cuts => cuts, all)
}

proof fn same_breaks(photos: [Photo], screen: Screen) {
  spec without = without_fallback(screen)

  require needs_no_fallback(photos, screen)

  claim unavoidable_positions(photos, screen, photos.size)
    == unavoidable_positions(photos, without, photos.size)

  prove every cuts: List<Int> {
    is_layout(photos, screen, cuts) == is_layout(photos, without, cuts)
  } by {
    same_layouts(photos, screen, cuts)
  }

  filter_same(
    range_list(0, photos.size),
    position => position > 0 and is_in_every_layout(photos, screen, position),
    position => position > 0 and is_in_every_layout(photos, without, position),
  )
}

proof fn same_heights(photos: [Photo], screen: Screen, cuts: [Int]) {
  spec without = without_fallback(screen)

  require needs_no_fallback(photos, screen)
  decreases cuts.size

  claim has_counted_row(photos, screen, cuts) == has_counted_row(photos, without, cuts)
  claim tallest_height(photos, screen, cuts) == tallest_height(photos, without, cuts)
  claim shortest_height(photos, screen, cuts) == shortest_height(photos, without, cuts)

  if cuts.size >= 2 { same_heights(photos, screen, cuts[..cuts.size - 1]) }
}

proof fn same_order(photos: [Photo], screen: Screen, listed: [List<Int>]) {
  spec without = without_fallback(screen)

  require needs_no_fallback(photos, screen)
  decreases listed.size

  claim are_the_first(photos, screen, listed) == are_the_first(photos, without, listed)

  if listed.last() is some(last) {
    same_order(photos, screen, listed[..listed.size - 1])
    prove every cuts in all_layouts(photos, screen) {
      all_layouts(photos, without).has(cuts)
        and comes_before(photos, screen, cuts, last) == comes_before(photos, without, cuts, last)
    } by {
      same_heights(photos, screen, cuts)
      same_heights(photos, screen, last)
      same_layouts(photos, screen, cuts)
    }

    prove every cuts in all_layouts(photos, without) { all_layouts(photos, screen).has(cuts) } by {
      same_layouts(photos, screen, cuts)
    }
  }
}

// With no `alone`, the range is needed just if there's a fallback row, or a lone row outside
// `rows`.
pub proof fn range_is_for_fallback_and_lone_rows(photos: [Photo], screen: Screen) {
  spec without = without_fallback(screen)

  require screen.alone is none, screen.fallback is not none

  claim has_layout(photos, without)
    == (fallbacks_needed(photos, screen) == 0 and every at in 0..photos.size {
      if photos[at].is_alone { not is_outside_rows(photos, screen, at, at + 1) }
    })

  no_lone_row_is_outside(photos, screen, 0)
  if has_layout(photos, without) {
    known = all_layouts(photos, without)[0]
    all_layouts_is_exact(photos, without, known)
    same_runs(photos, screen, known, 0)
    valid_just_with_fewest(photos, screen, known, 0)
    lone_rows_add_the_same(photos, screen, known, 0)
  } else if fallbacks_needed(photos, screen) == 0 {
    cuts = route(photos, screen, 0, photos.size)
    fewest_give_a_run(photos, screen, 0)
    valid_just_with_fewest(photos, screen, cuts, 0)
    lone_rows_add_the_same(photos, screen, cuts, 0)
    same_runs(photos, screen, cuts, 0)
  }
}
