// What valid rows and layouts are, in the terms that the claims use. None of this runs, and it
// calls no code.
import ./gallery { Heights, Photo, Screen }
import ./ratio { Ratio }

part proofs/borrowing, proofs/fewest, proofs/order, proofs/unneeded_fallback, proofs/validity

// A height at which each of the photos `start..end` has a whole width: the product of their
// heights.
pub spec fn common_height(photos: [Photo], start: Int, end: Int) -> Int {
  decreases end - start
  claim result >= 1

  if not (0 <= start < end <= photos.size) { return 1 }
  common_height(photos, start, end - 1) * photos[end - 1].height
}

// The sum of those photos' widths, when each is scaled to `common_height`.
pub spec fn joint_width(photos: [Photo], start: Int, end: Int) -> Int {
  decreases end - start
  claim result >= 0, if 0 <= start < end <= photos.size { result >= 1 }

  if not (0 <= start < end <= photos.size) { return 0 }
  last = photos[end - 1]
  joint_width(photos, start, end - 1) * last.height
    + common_height(photos, start, end - 1) * last.width
}

// A row's height is this divided by its `joint_width`.
pub spec fn height_numerator(photos: [Photo], screen: Screen, start: Int, end: Int) -> Int {
  (screen.width - screen.gap * (end - start - 1)) * common_height(photos, start, end)
}

pub spec fn row_height(photos: [Photo], screen: Screen, start: Int, end: Int) -> Ratio {
  opaque
  Ratio {
    above: height_numerator(photos, screen, start, end),
    below: max(joint_width(photos, start, end), 1),  // Only a row with no photos has no width.
  }
}

// Whether this row has just one photo, which is marked alone.
pub spec fn is_lone_row(photos: [Photo], start: Int, end: Int) -> Bool {
  0 <= start < photos.size and end == start + 1 and photos[start].is_alone
}

pub spec fn limits_of(photos: [Photo], screen: Screen, start: Int, end: Int) -> Heights {
  if is_lone_row(photos, start, end) and screen.alone is some(heights) { return heights }
  screen.fallback else screen.rows
}

pub spec fn is_outside_rows(photos: [Photo], screen: Screen, start: Int, end: Int) -> Bool {
  above = height_numerator(photos, screen, start, end)
  below = joint_width(photos, start, end)
  not (screen.rows.min * below <= above <= screen.rows.max * below)
}

// Whether this row is outside `rows`, on a screen where it may be, and isn't a lone one.
pub spec fn is_fallback_row(photos: [Photo], screen: Screen, start: Int, end: Int) -> Bool {
  opaque

  screen.fallback is not none
    and not is_lone_row(photos, start, end)
    and is_outside_rows(photos, screen, start, end)
}

pub spec fn is_too_short(photos: [Photo], screen: Screen, start: Int, end: Int) -> Bool {
  height_numerator(photos, screen, start, end)
    < limits_of(photos, screen, start, end).min * joint_width(photos, start, end)
}

pub spec fn is_too_tall(photos: [Photo], screen: Screen, start: Int, end: Int) -> Bool {
  height_numerator(photos, screen, start, end)
    > limits_of(photos, screen, start, end).max * joint_width(photos, start, end)
}

pub spec fn is_inside_pair(photos: [Photo], position: Int) -> Bool {
  0 < position < photos.size and photos[position - 1].is_paired_with_next
}

pub spec fn is_allowed_row(photos: [Photo], screen: Screen, start: Int, end: Int) -> Bool {
  opaque

  claim if result { 0 <= start < end <= photos.size }

  0 <= start < end <= photos.size
    and not is_too_short(photos, screen, start, end)
    and not is_too_tall(photos, screen, start, end)
    and not is_inside_pair(photos, start)
    and not is_inside_pair(photos, end)
    and (end == start + 1 or every at in start..end { not photos[at].is_alone })
}

// The fewest fallback rows of any layout. It's none if the screen has no fallback range, or if no
// number of them gives a layout.
pub spec fn fallbacks_needed(photos: [Photo], screen: Screen) -> Int? {
  if screen.fallback is none { none } else { fewest_fallbacks(photos, screen, 0, photos.size) }
}

// Whether the photos from `start` on can be laid out with their fewest fallback rows, if this row
// comes first.
pub spec fn is_thrifty(photos: [Photo], screen: Screen, start: Int, end: Int) -> Bool {
  rest = fewest_fallbacks(photos, screen, end, photos.size) else return false
  is_allowed_row(photos, screen, start, end)
    and fewest_fallbacks(photos, screen, start, photos.size)
      == rest + Int(is_fallback_row(photos, screen, start, end))
}

// Whether thrifty rows lead from the gallery's start to this position.
pub spec fn is_reached(photos: [Photo], screen: Screen, position: Int) -> Bool {
  decreases position

  position == 0 or any start in 0..position {
    is_reached(photos, screen, start) and is_thrifty(photos, screen, start, position)
  }
}

// Whether no layout with the fewest fallback rows has this row. No row is wasteful on a screen that
// has no fallback range, or no layout.
pub spec fn is_wasteful(photos: [Photo], screen: Screen, start: Int, end: Int) -> Bool {
  fallbacks_needed(photos, screen) is not none
    and not (is_reached(photos, screen, start) and is_thrifty(photos, screen, start, end))
}

pub spec fn is_valid_row(photos: [Photo], screen: Screen, start: Int, end: Int) -> Bool {
  opaque

  claim if result { 0 <= start < end <= photos.size }

  is_allowed_row(photos, screen, start, end) and not is_wasteful(photos, screen, start, end)
}

// Whether this row has a fault that no more photos could mend. Being too short for the `alone`
// range isn't one, since the longer rows have other limits.
pub spec fn is_hopeless(photos: [Photo], screen: Screen, start: Int, end: Int) -> Bool {
  (is_too_short(photos, screen, start, end)
      and (screen.alone is none or not is_lone_row(photos, start, end)))
    or (0 <= start
      and start + 1 < end <= photos.size
      and any at in start..end { photos[at].is_alone })
}

// Whether `cuts` goes from one position to the other, with a valid row between each cut and the
// next.
pub spec fn is_run(photos: [Photo], screen: Screen, cuts: [Int], from: Int, to: Int) -> Bool {
  cuts.size >= 1
    and cuts[0] == from
    and cuts[cuts.size - 1] == to
    and every i in 1..cuts.size { is_valid_row(photos, screen, cuts[i - 1], cuts[i]) }
}

pub spec fn is_layout(photos: [Photo], screen: Screen, cuts: [Int]) -> Bool {
  is_run(photos, screen, cuts, 0, photos.size)
}

pub spec fn all_layouts(photos: [Photo], screen: Screen) -> List<List<Int>> {
  layouts_from(photos, screen, 0, photos.size)
}

// `all_layouts` has every valid layout and nothing else, and has none of them twice.
pub proof fn all_layouts_is_exact(photos: [Photo], screen: Screen, cuts: List<Int>) {
  claim all_layouts(photos, screen).count_of(cuts)
    == if is_layout(photos, screen, cuts) { 1 } else { 0 }

  listed_once(photos, screen, 0, photos.size, cuts)
}

// Whether `cuts` lays out the photos from `start` on, with any number of fallback rows.
pub spec fn is_allowed_from(photos: [Photo], screen: Screen, cuts: [Int], start: Int) -> Bool {
  cuts.size >= 1
    and cuts[0] == start
    and cuts[cuts.size - 1] == photos.size
    and every i in 1..cuts.size { is_allowed_row(photos, screen, cuts[i - 1], cuts[i]) }
}

pub spec fn fallback_count(photos: [Photo], screen: Screen, cuts: [Int]) -> Int {
  claim result >= 0

  if cuts.size < 2 { return 0 }
  Int(is_fallback_row(photos, screen, cuts[0], cuts[1])) + fallback_count(photos, screen, cuts[1..])
}

// The valid layouts are just the allowed ones than which no other has fewer fallback rows, and the
// number that's said to be needed is theirs.
pub proof fn layouts_have_fewest_fallbacks(photos: [Photo], screen: Screen, cuts: [Int]) {
  require photos.size < Size.max_items()
  claim is_layout(photos, screen, cuts)
    == (is_allowed_from(photos, screen, cuts, 0) and every other: List<Int> {
      if is_allowed_from(photos, screen, other, 0) {
        fallback_count(photos, screen, cuts) <= fallback_count(photos, screen, other)
      }
    })

  claim if is_layout(photos, screen, cuts) and screen.fallback is not none {
    fallbacks_needed(photos, screen) == fallback_count(photos, screen, cuts)
  }

  valid_just_with_fewest(photos, screen, cuts, 0)
  if not is_allowed_from(photos, screen, cuts, 0) { return }
  fewest_is_reached(photos, screen, 0)
  valid_just_with_fewest(photos, screen, route(photos, screen, 0, photos.size), 0)
  prove every other: List<Int> {
    if is_layout(photos, screen, cuts) and is_allowed_from(photos, screen, other, 0) {
      fallback_count(photos, screen, cuts) <= fallback_count(photos, screen, other)
    }
  } by {
    valid_just_with_fewest(photos, screen, other, 0)
  }
}

// A screen only has no layout if no number of fallback rows gives one. Then every allowed row is
// valid, so what's blamed doesn't depend on that number either.
pub proof fn blame_allows_any_fallbacks(
  photos: [Photo],
  screen: Screen,
  cuts: [Int],
  start: Int,
  end: Int,
) {
  require not has_layout(photos, screen)
  claim not is_allowed_from(photos, screen, cuts, 0)
  claim is_valid_row(photos, screen, start, end) == is_allowed_row(photos, screen, start, end)

  layout_connects_the_ends(photos, screen)
  valid_just_with_fewest(photos, screen, cuts, 0)
  fewest_is_reached(photos, screen, 0)
}

pub spec fn is_in_every_layout(photos: [Photo], screen: Screen, position: Int) -> Bool {
  every cuts: List<Int> {
    if is_layout(photos, screen, cuts) { cuts.has(position) }
  }
}

// The positions between photos, before `limit`, at which every layout has a break.
pub spec fn unavoidable_positions(photos: [Photo], screen: Screen, limit: Int) -> List<Int> {
  range_list(0, limit)
    .filter(position => position > 0 and is_in_every_layout(photos, screen, position))
}

pub spec fn has_layout(photos: [Photo], screen: Screen) -> Bool {
  all_layouts(photos, screen).size > 0
}

// Whether no run of valid rows covers the photos `start..end`, with or without their neighbors.
pub spec fn is_blocked(photos: [Photo], screen: Screen, start: Int, end: Int) -> Bool {
  every cuts: List<Int> {
    if cuts.size > 0 and cuts[0] <= start and end <= cuts[cuts.size - 1] {
      not is_run(photos, screen, cuts, cuts[0], cuts[cuts.size - 1])
    }
  }
}

// Whether `start..end` is one or more of the photos, and splits no pair.
pub spec fn is_stretch(photos: [Photo], start: Int, end: Int) -> Bool {
  0 <= start < end <= photos.size
    and not is_inside_pair(photos, start)
    and not is_inside_pair(photos, end)
}

// Whether this stretch is blocked, and no shorter one inside it is.
pub spec fn is_to_blame(photos: [Photo], screen: Screen, start: Int, end: Int) -> Bool {
  opaque

  is_stretch(photos, start, end)
    and is_blocked(photos, screen, start, end)
    and every from in start..end {
      every to in from + 1..=end {
        if is_stretch(photos, from, to) and is_blocked(photos, screen, from, to) {
          from == start and to == end
        }
      }
    }
}

// Whether no valid row starts here.
pub spec fn is_dead_end(photos: [Photo], screen: Screen, position: Int) -> Bool {
  every end in 0..=photos.size { not is_valid_row(photos, screen, position, end) }
}

pub spec fn without_fallback(screen: Screen) -> Screen { Screen { ..screen, fallback: none } }

// Whether the fallback range stands in for `alone`, which it only does on a screen that has no
// layout without it. borrowing.stet says why.
pub spec fn borrows(photos: [Photo], screen: Screen) -> Bool {
  screen.alone is none
    and screen.fallback is not none
    and not has_layout(photos, without_fallback(screen))
}

pub spec fn sets_lone_rows_apart(photos: [Photo], screen: Screen) -> Bool {
  opaque
  screen.alone is not none or borrows(photos, screen)
}

// Whether this row is marked `(alone)`, and is left out of the spread.
pub spec fn is_set_apart(photos: [Photo], screen: Screen, start: Int, end: Int) -> Bool {
  sets_lone_rows_apart(photos, screen) and is_lone_row(photos, start, end)
}

// Whether any of these rows counts in the spread.
pub spec fn has_counted_row(photos: [Photo], screen: Screen, cuts: [Int]) -> Bool {
  cuts.size >= 2
    and (not is_set_apart(photos, screen, cuts[cuts.size - 2], cuts[cuts.size - 1])
      or has_counted_row(photos, screen, cuts[..cuts.size - 1]))
}

// This and `shortest_height` leave out rows that are set apart, and are 0 if there are no others.
pub spec fn tallest_height(photos: [Photo], screen: Screen, cuts: [Int]) -> Ratio {
  if cuts.size < 2 { return Ratio { above: 0, below: 1 } }
  rest = cuts[..cuts.size - 1]
  last = row_height(photos, screen, cuts[cuts.size - 2], cuts[cuts.size - 1])
  others = tallest_height(photos, screen, rest)
  if is_set_apart(photos, screen, cuts[cuts.size - 2], cuts[cuts.size - 1]) { return others }
  if not has_counted_row(photos, screen, rest) or others.is_less(last) { last } else { others }
}

pub spec fn shortest_height(photos: [Photo], screen: Screen, cuts: [Int]) -> Ratio {
  if cuts.size < 2 { return Ratio { above: 0, below: 1 } }
  rest = cuts[..cuts.size - 1]
  last = row_height(photos, screen, cuts[cuts.size - 2], cuts[cuts.size - 1])
  others = shortest_height(photos, screen, rest)
  if is_set_apart(photos, screen, cuts[cuts.size - 2], cuts[cuts.size - 1]) { return others }
  if not has_counted_row(photos, screen, rest) or last.is_less(others) { last } else { others }
}

pub spec fn spread_of(photos: [Photo], screen: Screen, cuts: [Int]) -> Ratio {
  tallest_height(photos, screen, cuts).minus(shortest_height(photos, screen, cuts))
}

// Whether `a` is more even than `b`, or is as even and has taller rows.
pub spec fn is_better(photos: [Photo], screen: Screen, a: [Int], b: [Int]) -> Bool {
  opaque

  if spread_of(photos, screen, a).is_same(spread_of(photos, screen, b)) {
    shortest_height(photos, screen, b).is_less(shortest_height(photos, screen, a))
  } else {
    spread_of(photos, screen, a).is_less(spread_of(photos, screen, b))
  }
}

// Whether `a` has the earlier cut at the first place where the two differ.
pub spec fn breaks_earlier(a: [Int], b: [Int]) -> Bool {
  claim if result { not b.is_prefix_of(a) }

  last = b.last() else return false
  rest = b[..b.size - 1]
  breaks_earlier(a, rest) or (rest.is_prefix_of(a) and a.size >= b.size and a[rest.size] < last)
}

pub spec fn comes_before(photos: [Photo], screen: Screen, a: [Int], b: [Int]) -> Bool {
  is_better(photos, screen, a, b) or (not is_better(photos, screen, b, a) and breaks_earlier(a, b))
}

// Whether each of these is a valid layout, and is listed after just those that come before it.
pub spec fn are_the_first(photos: [Photo], screen: Screen, listed: [List<Int>]) -> Bool {
  opaque

  last = listed.last() else return true
  rest = listed[..listed.size - 1]
  are_the_first(photos, screen, rest)
    and all_layouts(photos, screen).has(last)
    and every cuts in all_layouts(photos, screen) {
      rest.has(cuts) == comes_before(photos, screen, cuts, last)
    }
}

// Whether every valid layout that's more even than one of these is listed before it.
pub spec fn skips_none_more_even(photos: [Photo], screen: Screen, listed: [List<Int>]) -> Bool {
  opaque

  every at, shown in listed {
    every cuts in all_layouts(photos, screen) {
      if spread_of(photos, screen, cuts).is_less(spread_of(photos, screen, shown)) {
        listed[..at].has(cuts)
      }
    }
  }
}

// The row of a photo that needs a row alone is never a fallback row, on any screen.
pub proof fn lone_photo_has_no_fallback_row(photos: [Photo], screen: Screen, start: Int, end: Int) {
  require is_allowed_row(photos, screen, start, end), any at in start..end { photos[at].is_alone }
  claim not is_fallback_row(photos, screen, start, end)
}

// How many of these rows are outside `rows`, lone or not.
pub spec fn outside_count(photos: [Photo], screen: Screen, cuts: [Int]) -> Int {
  claim result >= 0

  if cuts.size < 2 { return 0 }
  Int(is_outside_rows(photos, screen, cuts[0], cuts[1])) + outside_count(photos, screen, cuts[1..])
}

// The valid layouts are the same as if a lone row outside `rows` were a fallback row. So the
// count, the unavoidable breaks and whether there's a layout are the same too.
pub proof fn borrowing_keeps_the_layouts(photos: [Photo], screen: Screen, cuts: [Int]) {
  require screen.fallback is not none, photos.size < Size.max_items()
  claim is_layout(photos, screen, cuts)
    == (is_allowed_from(photos, screen, cuts, 0) and every other: List<Int> {
      if is_allowed_from(photos, screen, other, 0) {
        outside_count(photos, screen, cuts) <= outside_count(photos, screen, other)
      }
    })

  layouts_have_fewest_fallbacks(photos, screen, cuts)
  if not is_allowed_from(photos, screen, cuts, 0) { return }
  lone_rows_add_the_same(photos, screen, cuts, 0)

  // Every layout has the same lone rows, so counting them adds the same to each.
  prove every other: List<Int> {
    if is_allowed_from(photos, screen, other, 0) {
      outside_count(photos, screen, other)
        == fallback_count(photos, screen, other) + lone_outside_count(photos, screen, 0)
    }
  }
}

// If a screen has a layout without its fallback range, that range changes neither the count, nor
// the unavoidable breaks, nor which layouts come first and in what order. Their spreads and marks
// are the same too.
pub proof fn unneeded_fallback_changes_nothing(
  photos: [Photo],
  screen: Screen,
  listed: [List<Int>],
  cuts: List<Int>,
) {
  spec without = without_fallback(screen)

  require has_layout(photos, without)

  claim all_layouts(photos, screen).size == all_layouts(photos, without).size
  claim unavoidable_positions(photos, screen, photos.size)
    == unavoidable_positions(photos, without, photos.size)
  claim are_the_first(photos, screen, listed) == are_the_first(photos, without, listed)
  claim spread_of(photos, screen, cuts) == spread_of(photos, without, cuts)
  claim sets_lone_rows_apart(photos, screen) == sets_lone_rows_apart(photos, without)
  claim if is_layout(photos, screen, cuts) { fallback_count(photos, screen, cuts) == 0 } by {
    has_no_fallback_row(photos, screen, cuts)
  }

  same_count(photos, screen)
  same_breaks(photos, screen)
  same_order(photos, screen, listed)
  same_heights(photos, screen, cuts)
}
