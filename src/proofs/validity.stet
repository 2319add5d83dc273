// Lemmas about runs of valid rows: how they're counted, and which positions they connect.
part of validity

proof fn count_in_prefixed(first: Int, lists: [List<Int>], cuts: List<Int>) {
  claim prefixed(first, lists).count_of(cuts)
    == if cuts.size > 0 and cuts[0] == first { lists.count_of(cuts[1..]) } else { 0 }

  if lists.last() is some(last) { count_in_prefixed(first, lists[..lists.size - 1], cuts) }
}

proof fn listed_once(photos: [Photo], screen: Screen, start: Int, limit: Int, cuts: List<Int>) {
  require 0 <= start <= photos.size
  decreases (photos.size - start, limit - start)
  claim layouts_from(photos, screen, start, limit).count_of(cuts)
    == if is_run(photos, screen, cuts, start, photos.size)
        and (cuts.size == 1 or cuts[1] <= limit) {
          1
        } else {
          0
        }

  if start < photos.size and start < limit {
    listed_once(photos, screen, start, limit - 1, cuts)
    if is_valid_row(photos, screen, start, limit) {
      count_in_prefixed(start, layouts_from(photos, screen, limit, photos.size), cuts)
      if cuts.size > 0 { listed_once(photos, screen, limit, photos.size, cuts[1..]) }
    }
  }
}

pub proof fn invalid_rows_add_nothing(
  photos: [Photo],
  screen: Screen,
  start: Int,
  low: Int,
  high: Int,
) {
  require low <= high, every end in low + 1..=high { not is_valid_row(photos, screen, start, end) }
  decreases high - low
  claim layouts_from(photos, screen, start, high).size
    == layouts_from(photos, screen, start, low).size

  if low < high {
    invalid_rows_add_nothing(photos, screen, start, low, high - 1)
  }
}

// The least position from `next` on at which the first row of such a run can end.
spec fn first_step(photos: [Photo], screen: Screen, from: Int, next: Int, to: Int) -> Int {
  decreases to - next
  claim if any end in next..=to {
    is_valid_row(photos, screen, from, end) and connects(photos, screen, end, to)
  } {
    is_valid_row(photos, screen, from, result) and connects(photos, screen, result, to)
  }

  is_step = is_valid_row(photos, screen, from, next) and connects(photos, screen, next, to)
  if is_step or next >= to { next } else { first_step(photos, screen, from, next + 1, to) }
}

// One such run.
pub spec fn route(photos: [Photo], screen: Screen, from: Int, to: Int) -> List<Int> {
  decreases to - from
  claim if connects(photos, screen, from, to) {
    is_run(photos, screen, result, from, to)
      and result.size <= to - from + 1
      and every cut in result { from <= cut <= to }
  }

  if from == to or not connects(photos, screen, from, to) { return [from] }
  [from] + route(photos, screen, first_step(photos, screen, from, from + 1, to), to)
}

pub proof fn connects_by_last_row(photos: [Photo], screen: Screen, from: Int, to: Int) {
  decreases to - from
  claim connects(photos, screen, from, to)
    == (from == to or any last in from..to {
      connects(photos, screen, from, last) and is_valid_row(photos, screen, last, to)
    })

  prove every next in from + 1..=to {
    connects(photos, screen, next, to)
      == (next == to or any last in next..to {
        connects(photos, screen, next, last) and is_valid_row(photos, screen, last, to)
      })
  } by {
    connects_by_last_row(photos, screen, next, to)
  }
}

pub proof fn run_connects(photos: [Photo], screen: Screen, cuts: [Int], i: Int, j: Int) {
  require 0 <= i <= j < cuts.size, is_run(photos, screen, cuts, cuts[0], cuts[cuts.size - 1])
  decreases j - i
  claim connects(photos, screen, cuts[i], cuts[j])

  if i < j { run_connects(photos, screen, cuts, i + 1, j) }
}

pub spec fn is_straddled(photos: [Photo], screen: Screen, position: Int) -> Bool {
  any start in 0..position {
    any end in position + 1..=photos.size { is_used(photos, screen, start, end) }
  }
}

pub proof fn unavoidable_unless_straddled(photos: [Photo], screen: Screen, position: Int) {
  require 0 < position < photos.size <= Size.max_items()
  claim is_in_every_layout(photos, screen, position) == not is_straddled(photos, screen, position)

  prove every cuts: List<Int> {
    if is_layout(photos, screen, cuts) and not cuts.has(position) {
      is_straddled(photos, screen, position)
    }
  } by {
    skipping_straddles(photos, screen, cuts, position, cuts.size - 1)
  }

  prove every start in 0..position {
    every end in position + 1..=photos.size {
      if is_used(photos, screen, start, end) { not is_in_every_layout(photos, screen, position) }
    }
  } by {
    straddling_skips(photos, screen, start, end, position)
  }
}

proof fn skipping_straddles(photos: [Photo], screen: Screen, cuts: [Int], position: Int, i: Int) {
  require is_layout(photos, screen, cuts), not cuts.has(position)
  require 0 <= i < cuts.size, 0 < position < cuts[i]
  decreases i
  claim is_straddled(photos, screen, position)

  if cuts[i - 1] > position {
    skipping_straddles(photos, screen, cuts, position, i - 1)
  } else {
    run_connects(photos, screen, cuts, 0, i - 1)
    run_connects(photos, screen, cuts, i, cuts.size - 1)
  }
}

proof fn straddling_skips(photos: [Photo], screen: Screen, start: Int, end: Int, position: Int) {
  require is_used(photos, screen, start, end),
    start < position < end,
    photos.size <= Size.max_items()
  claim not is_in_every_layout(photos, screen, position)

  cuts = route(photos, screen, 0, start) + route(photos, screen, end, photos.size)
  prove is_layout(photos, screen, cuts)
}

proof fn used_row_is_in_a_layout(photos: [Photo], screen: Screen, start: Int, end: Int) {
  require is_used(photos, screen, start, end), photos.size < Size.max_items()
  claim any cuts in all_layouts(photos, screen) { has_row(cuts, start, end) }

  before = route(photos, screen, 0, start)
  joined = before + route(photos, screen, end, photos.size)
  all_layouts_is_exact(photos, screen, joined)
}

pub proof fn layout_connects_the_ends(photos: [Photo], screen: Screen) {
  claim has_layout(photos, screen) == connects(photos, screen, 0, photos.size)

  all_layouts_is_exact(photos, screen, route(photos, screen, 0, photos.size))
  if all_layouts(photos, screen).first() is some(cuts) {
    all_layouts_is_exact(photos, screen, cuts)
    run_connects(photos, screen, cuts, 0, cuts.size - 1)
  }
}

pub proof fn blocked_past_reach(photos: [Photo], screen: Screen, start: Int, reach: Int, end: Int) {
  require start <= reach < end, every from in 0..=start { stops_by(photos, screen, from, reach) }
  claim is_blocked(photos, screen, start, end)

  prove every cuts: List<Int> {
    if cuts.size > 1
        and cuts[0] <= start
        and is_run(photos, screen, cuts, cuts[0], cuts[cuts.size - 1]) {
      cuts[cuts.size - 1] <= reach
    }
  } by {
    run_connects(photos, screen, cuts, 0, cuts.size - 1)
  }
}

pub proof fn covered_by_run(
  photos: [Photo],
  screen: Screen,
  from: Int,
  to: Int,
  start: Int,
  end: Int,
) {
  require 0 <= from <= start, end <= to < Size.max_items(), connects(photos, screen, from, to)
  claim not is_blocked(photos, screen, start, end)

  cuts = route(photos, screen, from, to)
  prove is_run(photos, screen, cuts, cuts[0], cuts[cuts.size - 1])
}
