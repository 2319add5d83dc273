// The definitions that the claims about rows and layouts use. Each rests only on those above it.
// None of this runs, and it calls no code. guarantees.stet proves whole rules from them.
//
// A row is given by the positions `start..end`, and a layout by its *cuts*, which are the positions
// at which its rows start and end.
import ./gallery { Heights, Photo, Screen }
import ./ratio { Ratio }

part guarantees
part proofs/borrowing, proofs/fewest, proofs/order, proofs/unneeded_fallback, proofs/validity

// 1. The height of a row

// A height at which each of the photos `start..end` has a whole width: the product of their
// heights.
pub spec fn common_height(photos: [Photo], start: Int, end: Int) -> Int {
  decreases end - start
  claim result >= 1

  if not (0 <= start < end <= photos.size) { return 1 }
  common_height(photos, start, end - 1) * photos[end - 1].height
}

// The sum of those photos' widths, when each is scaled to `common_height`.
pub spec fn joint_width(photos: [Photo], start: Int, end: Int) -> Int {
  decreases end - start
  claim result >= 0, if 0 <= start < end <= photos.size { result >= 1 }

  if not (0 <= start < end <= photos.size) { return 0 }
  last = photos[end - 1]
  joint_width(photos, start, end - 1) * last.height
    + common_height(photos, start, end - 1) * last.width
}

// A row's height is this divided by its `joint_width`.
pub spec fn height_numerator(photos: [Photo], screen: Screen, start: Int, end: Int) -> Int {
  (screen.width - screen.gap * (end - start - 1)) * common_height(photos, start, end)
}

pub spec fn row_height(photos: [Photo], screen: Screen, start: Int, end: Int) -> Ratio {
  opaque
  Ratio {
    above: height_numerator(photos, screen, start, end),
    below: max(joint_width(photos, start, end), 1),  // Only a row with no photos has no width.
  }
}

// 2. Allowed rows

// Whether this row has just one photo, which is marked alone.
pub spec fn is_lone_row(photos: [Photo], start: Int, end: Int) -> Bool {
  0 <= start < photos.size and end == start + 1 and photos[start].is_alone
}

// Without `alone`, a lone row has the limits of any other. Whether it borrows them only matters to
// its mark and to the spread, in section 7.
pub spec fn limits_of(photos: [Photo], screen: Screen, start: Int, end: Int) -> Heights {
  if is_lone_row(photos, start, end) and screen.alone is some(heights) { return heights }
  screen.fallback else screen.rows
}

pub spec fn is_too_short(photos: [Photo], screen: Screen, start: Int, end: Int) -> Bool {
  height_numerator(photos, screen, start, end)
    < limits_of(photos, screen, start, end).min * joint_width(photos, start, end)
}

pub spec fn is_too_tall(photos: [Photo], screen: Screen, start: Int, end: Int) -> Bool {
  height_numerator(photos, screen, start, end)
    > limits_of(photos, screen, start, end).max * joint_width(photos, start, end)
}

pub spec fn is_inside_pair(photos: [Photo], position: Int) -> Bool {
  0 < position < photos.size and photos[position - 1].is_paired_with_next
}

pub spec fn is_allowed_row(photos: [Photo], screen: Screen, start: Int, end: Int) -> Bool {
  opaque

  claim if result { 0 <= start < end <= photos.size }

  0 <= start < end <= photos.size
    and not is_too_short(photos, screen, start, end)
    and not is_too_tall(photos, screen, start, end)
    and not is_inside_pair(photos, start)
    and not is_inside_pair(photos, end)
    and (end == start + 1 or every at in start..end { not photos[at].is_alone })
}

// Whether this row has a fault that no more photos could mend. Being too short for the `alone`
// range isn't one, since the longer rows have other limits.
pub spec fn is_hopeless(photos: [Photo], screen: Screen, start: Int, end: Int) -> Bool {
  (is_too_short(photos, screen, start, end)
      and (screen.alone is none or not is_lone_row(photos, start, end)))
    or (0 <= start
      and start + 1 < end <= photos.size
      and any at in start..end { photos[at].is_alone })
}

// Whether `cuts` lays out the photos from `start` on, with any number of fallback rows.
pub spec fn is_allowed_from(photos: [Photo], screen: Screen, cuts: [Int], start: Int) -> Bool {
  cuts.size >= 1
    and cuts[0] == start
    and cuts[cuts.size - 1] == photos.size
    and every i in 1..cuts.size { is_allowed_row(photos, screen, cuts[i - 1], cuts[i]) }
}

// 3. Fallback rows

pub spec fn is_outside_rows(photos: [Photo], screen: Screen, start: Int, end: Int) -> Bool {
  above = height_numerator(photos, screen, start, end)
  below = joint_width(photos, start, end)
  not (screen.rows.min * below <= above <= screen.rows.max * below)
}

// Whether this row is outside `rows`, on a screen where it may be, and isn't a lone one.
pub spec fn is_fallback_row(photos: [Photo], screen: Screen, start: Int, end: Int) -> Bool {
  opaque

  screen.fallback is not none
    and not is_lone_row(photos, start, end)
    and is_outside_rows(photos, screen, start, end)
}

// How many of these rows are outside `rows`, lone or not.
pub spec fn outside_count(photos: [Photo], screen: Screen, cuts: [Int]) -> Int {
  claim result >= 0

  if cuts.size < 2 { return 0 }
  Int(is_outside_rows(photos, screen, cuts[0], cuts[1])) + outside_count(photos, screen, cuts[1..])
}

// How many of these rows are fallback rows.
pub spec fn fallback_count(photos: [Photo], screen: Screen, cuts: [Int]) -> Int {
  claim result >= 0

  if cuts.size < 2 { return 0 }
  Int(is_fallback_row(photos, screen, cuts[0], cuts[1])) + fallback_count(photos, screen, cuts[1..])
}

// The fewest fallback rows with which allowed rows can lay out the photos from `start` on, if the
// first ends at `limit` or before it.
pub spec fn fewest_fallbacks(photos: [Photo], screen: Screen, start: Int, limit: Int) -> Int? {
  decreases (photos.size - start, limit - start)
  claim if result is some(count) { count >= 0 }
  claim if result is some(count) and screen.fallback is none { count == 0 }

  if start == photos.size { return 0 }
  if limit <= start or start > photos.size { return none }
  earlier = fewest_fallbacks(photos, screen, start, limit - 1)
  if not is_allowed_row(photos, screen, start, limit) { return earlier }
  rest = fewest_fallbacks(photos, screen, limit, photos.size) else return earlier
  total = rest + Int(is_fallback_row(photos, screen, start, limit))
  min(total, earlier else total)
}

// The fewest fallback rows of any layout. It's none if the screen has no fallback range, or if no
// number of them gives a layout.
pub spec fn fallbacks_needed(photos: [Photo], screen: Screen) -> Int? {
  if screen.fallback is none { none } else { fewest_fallbacks(photos, screen, 0, photos.size) }
}

// 4. Valid rows
//
// A layout is valid if its rows are all allowed, and no other such layout has fewer fallback rows.
// Rows are called valid so that every way to join them from end to end is a valid layout:
// - On a screen that has `fallback` and a layout, a row is valid if some valid layout has it.
// - On any other screen, every allowed row is valid.
//
// A layout has the fewest fallback rows just when each of its rows keeps to the fewest from its own
// start, so the definitions can go row by row. `valid_rows_are_those_of_valid_layouts` proves that
// they mean the above.

// Whether this row is allowed, and the photos from `start` on can be laid out with their fewest
// fallback rows if it comes first.
pub spec fn keeps_to_fewest(photos: [Photo], screen: Screen, start: Int, end: Int) -> Bool {
  rest = fewest_fallbacks(photos, screen, end, photos.size) else return false
  is_allowed_row(photos, screen, start, end)
    and fewest_fallbacks(photos, screen, start, photos.size)
      == rest + Int(is_fallback_row(photos, screen, start, end))
}

// Whether rows that keep to the fewest lead from the gallery's start to this position. If there's a
// layout, these are the positions at which a valid one can have a cut.
pub spec fn is_valid_cut(photos: [Photo], screen: Screen, position: Int) -> Bool {
  decreases position

  position == 0 or any start in 0..position {
    is_valid_cut(photos, screen, start) and keeps_to_fewest(photos, screen, start, position)
  }
}

pub spec fn is_valid_row(photos: [Photo], screen: Screen, start: Int, end: Int) -> Bool {
  opaque

  claim if result { 0 <= start < end <= photos.size }

  if fallbacks_needed(photos, screen) is none { return is_allowed_row(photos, screen, start, end) }
  is_valid_cut(photos, screen, start) and keeps_to_fewest(photos, screen, start, end)
}

// 5. Valid layouts

// Whether `cuts` goes from one position to the other, with a valid row between each cut and the
// next.
pub spec fn is_run(photos: [Photo], screen: Screen, cuts: [Int], from: Int, to: Int) -> Bool {
  cuts.size >= 1
    and cuts[0] == from
    and cuts[cuts.size - 1] == to
    and every i in 1..cuts.size { is_valid_row(photos, screen, cuts[i - 1], cuts[i]) }
}

pub spec fn is_layout(photos: [Photo], screen: Screen, cuts: [Int]) -> Bool {
  is_run(photos, screen, cuts, 0, photos.size)
}

pub spec fn has_row(cuts: [Int], start: Int, end: Int) -> Bool {
  any i in 1..cuts.size { cuts[i - 1] == start and cuts[i] == end }
}

// The lists, each with `first` put before it.
spec fn prefixed(first: Int, lists: [List<Int>]) -> List<List<Int>> {
  claim result.size == lists.size

  last = lists.last() else return []
  prefixed(first, lists[..lists.size - 1]) + [[first] + last]
}

// The ways to lay out the photos from `start` on, whose first row ends at `limit` or before it.
pub spec fn layouts_from(
  photos: [Photo],
  screen: Screen,
  start: Int,
  limit: Int,
) -> List<List<Int>> {
  decreases (photos.size - start, limit - start)

  if start == photos.size { return [[start]] }
  if limit <= start or start > photos.size { return [] }
  earlier = layouts_from(photos, screen, start, limit - 1)
  if not is_valid_row(photos, screen, start, limit) { return earlier }
  earlier + prefixed(start, layouts_from(photos, screen, limit, photos.size))
}

pub spec fn all_layouts(photos: [Photo], screen: Screen) -> List<List<Int>> {
  layouts_from(photos, screen, 0, photos.size)
}

pub spec fn has_layout(photos: [Photo], screen: Screen) -> Bool {
  all_layouts(photos, screen).size > 0
}

pub spec fn is_in_every_layout(photos: [Photo], screen: Screen, position: Int) -> Bool {
  every cuts: List<Int> {
    if is_layout(photos, screen, cuts) { cuts.has(position) }
  }
}

// The positions between photos, before `limit`, at which every layout has a break.
pub spec fn unavoidable_positions(photos: [Photo], screen: Screen, limit: Int) -> List<Int> {
  range_list(0, limit)
    .filter(position => position > 0 and is_in_every_layout(photos, screen, position))
}

// Whether some run of valid rows goes from one position to the other.
pub spec fn connects(photos: [Photo], screen: Screen, from: Int, to: Int) -> Bool {
  decreases to - from
  claim if result { from <= to }

  from == to or any next in from + 1..=to {
    is_valid_row(photos, screen, from, next) and connects(photos, screen, next, to)
  }
}

// Whether no run of valid rows from `from` gets past `reach`.
pub spec fn stops_by(photos: [Photo], screen: Screen, from: Int, reach: Int) -> Bool {
  every to in reach + 1..=photos.size { not connects(photos, screen, from, to) }
}

// Whether some layout has this row.
pub spec fn is_used(photos: [Photo], screen: Screen, start: Int, end: Int) -> Bool {
  is_valid_row(photos, screen, start, end)
    and connects(photos, screen, 0, start)
    and connects(photos, screen, end, photos.size)
}

// 6. Blame

// Whether no run of valid rows covers the photos `start..end`, with or without their neighbors.
pub spec fn is_blocked(photos: [Photo], screen: Screen, start: Int, end: Int) -> Bool {
  every cuts: List<Int> {
    if cuts.size > 0 and cuts[0] <= start and end <= cuts[cuts.size - 1] {
      not is_run(photos, screen, cuts, cuts[0], cuts[cuts.size - 1])
    }
  }
}

// Whether `start..end` is one or more of the photos, and splits no pair.
pub spec fn is_stretch(photos: [Photo], start: Int, end: Int) -> Bool {
  0 <= start < end <= photos.size
    and not is_inside_pair(photos, start)
    and not is_inside_pair(photos, end)
}

// Whether this stretch is blocked, and no shorter one inside it is.
pub spec fn is_to_blame(photos: [Photo], screen: Screen, start: Int, end: Int) -> Bool {
  opaque

  is_stretch(photos, start, end)
    and is_blocked(photos, screen, start, end)
    and every from in start..end {
      every to in from + 1..=end {
        if is_stretch(photos, from, to) and is_blocked(photos, screen, from, to) {
          from == start and to == end
        }
      }
    }
}

// Whether no valid row starts here.
pub spec fn is_dead_end(photos: [Photo], screen: Screen, position: Int) -> Bool {
  every end in 0..=photos.size { not is_valid_row(photos, screen, position, end) }
}

// 7. Lone rows that are set apart

pub spec fn without_fallback(screen: Screen) -> Screen { Screen { ..screen, fallback: none } }

// Whether the fallback range stands in for `alone`, which it only does on a screen that has no
// layout without it. borrowing.stet says why.
pub spec fn borrows(photos: [Photo], screen: Screen) -> Bool {
  screen.alone is none
    and screen.fallback is not none
    and not has_layout(photos, without_fallback(screen))
}

pub spec fn sets_lone_rows_apart(photos: [Photo], screen: Screen) -> Bool {
  opaque
  screen.alone is not none or borrows(photos, screen)
}

// Whether this row is marked `(alone)`, and is left out of the spread.
pub spec fn is_set_apart(photos: [Photo], screen: Screen, start: Int, end: Int) -> Bool {
  sets_lone_rows_apart(photos, screen) and is_lone_row(photos, start, end)
}

// 8. The order of layouts

// Whether any of these rows counts in the spread.
pub spec fn has_counted_row(photos: [Photo], screen: Screen, cuts: [Int]) -> Bool {
  cuts.size >= 2
    and (not is_set_apart(photos, screen, cuts[cuts.size - 2], cuts[cuts.size - 1])
      or has_counted_row(photos, screen, cuts[..cuts.size - 1]))
}

// This and `shortest_height` leave out rows that are set apart, and are 0 if there are no others.
pub spec fn tallest_height(photos: [Photo], screen: Screen, cuts: [Int]) -> Ratio {
  if cuts.size < 2 { return Ratio { above: 0, below: 1 } }
  rest = cuts[..cuts.size - 1]
  last = row_height(photos, screen, cuts[cuts.size - 2], cuts[cuts.size - 1])
  others = tallest_height(photos, screen, rest)
  if is_set_apart(photos, screen, cuts[cuts.size - 2], cuts[cuts.size - 1]) { return others }
  if not has_counted_row(photos, screen, rest) or others.is_less(last) { last } else { others }
}

pub spec fn shortest_height(photos: [Photo], screen: Screen, cuts: [Int]) -> Ratio {
  if cuts.size < 2 { return Ratio { above: 0, below: 1 } }
  rest = cuts[..cuts.size - 1]
  last = row_height(photos, screen, cuts[cuts.size - 2], cuts[cuts.size - 1])
  others = shortest_height(photos, screen, rest)
  if is_set_apart(photos, screen, cuts[cuts.size - 2], cuts[cuts.size - 1]) { return others }
  if not has_counted_row(photos, screen, rest) or last.is_less(others) { last } else { others }
}

pub spec fn spread_of(photos: [Photo], screen: Screen, cuts: [Int]) -> Ratio {
  tallest_height(photos, screen, cuts).minus(shortest_height(photos, screen, cuts))
}

// Whether `a` is more even than `b`, or is as even and has taller rows.
pub spec fn is_better(photos: [Photo], screen: Screen, a: [Int], b: [Int]) -> Bool {
  opaque

  if spread_of(photos, screen, a).is_same(spread_of(photos, screen, b)) {
    shortest_height(photos, screen, b).is_less(shortest_height(photos, screen, a))
  } else {
    spread_of(photos, screen, a).is_less(spread_of(photos, screen, b))
  }
}

// Whether `a` has the earlier cut at the first place where the two differ.
pub spec fn breaks_earlier(a: [Int], b: [Int]) -> Bool {
  claim if result { not b.is_prefix_of(a) }

  last = b.last() else return false
  rest = b[..b.size - 1]
  breaks_earlier(a, rest) or (rest.is_prefix_of(a) and a.size >= b.size and a[rest.size] < last)
}

pub spec fn comes_before(photos: [Photo], screen: Screen, a: [Int], b: [Int]) -> Bool {
  is_better(photos, screen, a, b) or (not is_better(photos, screen, b, a) and breaks_earlier(a, b))
}

// Whether each of these is a valid layout, and is listed after just those that come before it.
pub spec fn are_the_first(photos: [Photo], screen: Screen, listed: [List<Int>]) -> Bool {
  opaque

  last = listed.last() else return true
  rest = listed[..listed.size - 1]
  are_the_first(photos, screen, rest)
    and all_layouts(photos, screen).has(last)
    and every cuts in all_layouts(photos, screen) {
      rest.has(cuts) == comes_before(photos, screen, cuts, last)
    }
}

// Whether every valid layout that's more even than one of these is listed before it.
pub spec fn skips_none_more_even(photos: [Photo], screen: Screen, listed: [List<Int>]) -> Bool {
  opaque

  every at, shown in listed {
    every cuts in all_layouts(photos, screen) {
      if spread_of(photos, screen, cuts).is_less(spread_of(photos, screen, shown)) {
        listed[..at].has(cuts)
      }
    }
  }
}
