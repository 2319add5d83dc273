part of validity

// The ways to lay out the photos from `start` on, whose first row ends at `limit` or before it.
pub spec fn layouts_from(
  photos: [Photo],
  screen: Screen,
  start: Int,
  limit: Int,
) -> List<List<Int>> {
  decreases (photos.size - start, limit - start)

  if start == photos.size { return [[start]] }
  if limit <= start or start > photos.size { return [] }
  earlier = layouts_from(photos, screen, start, limit - 1)
  if not is_valid_row(photos, screen, start, limit) { return earlier }
  earlier + prefixed(start, layouts_from(photos, screen, limit, photos.size))
}

spec fn prefixed(first: Int, lists: [List<Int>]) -> List<List<Int>> {
  claim result.size == lists.size

  last = lists.last() else return []
  prefixed(first, lists[..lists.size - 1]) + [[first] + last]
}

proof fn count_in_prefixed(first: Int, lists: [List<Int>], cuts: List<Int>) {
  claim prefixed(first, lists).count_of(cuts)
    == if cuts.size > 0 and cuts[0] == first { lists.count_of(cuts[1..]) } else { 0 }

  if lists.last() is some(last) {
    count_in_prefixed(first, lists[..lists.size - 1], cuts)
    prove ([first] + last == cuts) == (cuts.size > 0 and cuts[0] == first and cuts[1..] == last)
  }
}

proof fn listed_once(photos: [Photo], screen: Screen, start: Int, limit: Int, cuts: List<Int>) {
  require 0 <= start <= photos.size
  decreases (photos.size - start, limit - start)
  claim layouts_from(photos, screen, start, limit).count_of(cuts)
    == if is_run(photos, screen, cuts, start, photos.size)
        and (cuts.size == 1 or cuts[1] <= limit) {
          1
        } else {
          0
        }

  if cuts.size > 1 {
    run_splits_at_first_row(photos, screen, cuts, start, photos.size)
  }

  if start < photos.size and start < limit {
    listed_once(photos, screen, start, limit - 1, cuts)
    if is_valid_row(photos, screen, start, limit) {
      count_in_prefixed(start, layouts_from(photos, screen, limit, photos.size), cuts)
      if cuts.size > 0 { listed_once(photos, screen, limit, photos.size, cuts[1..]) }
    }
  }
}

proof fn run_splits_at_first_row(photos: [Photo], screen: Screen, cuts: [Int], from: Int, to: Int) {
  require cuts.size > 1
  claim is_run(photos, screen, cuts, from, to)
    == (cuts[0] == from
      and is_valid_row(photos, screen, from, cuts[1])
      and is_run(photos, screen, cuts[1..], cuts[1], to))
}

pub proof fn invalid_rows_add_nothing(
  photos: [Photo],
  screen: Screen,
  start: Int,
  low: Int,
  high: Int,
) {
  require low <= high, every end in low + 1..=high { not is_valid_row(photos, screen, start, end) }
  decreases high - low
  claim layouts_from(photos, screen, start, high).size
    == layouts_from(photos, screen, start, low).size

  if low < high {
    invalid_rows_add_nothing(photos, screen, start, low, high - 1)
  }
}
