// Finds the photos that are responsible when a screen has no layout.
//
// A stretch of photos is *blocked* if no run of valid rows covers it, even one that takes in photos
// on either side. So moving breaks elsewhere can't help.
import ./rows { Rows, may_break }
import ./validity { connects, has_layout, is_blocked, stops_by }

// The photos `start..end`. Rows can cover it as far as `dead_end`, where no valid row starts.
pub data Stretch { start: Size, dead_end: Size, end: Size }

pub spec fn Stretch.is_to_blame(self, rows: Rows) -> Bool {
  @start <= @dead_end < @end <= rows.photos.size
    and is_blocked(rows.photos, rows.screen, @start, @end)
}

// Returns, in order, each blocked stretch that has no shorter one inside it. Pairs are kept whole,
// so that a pair that doesn't fit is one problem and not two.
pub fn stretches(rows: Rows) -> List<Stretch> {
  claim result.is_empty() == has_layout(rows.photos, rows.screen)
  claim every stretch in result { stretch.is_to_blame(rows) }

  proof validity.layout_connects_the_ends(rows.photos, rows.screen)
  furthest = furthest_ends(rows)

  // `reach` is how far rows can get from `start` or any position before it.
  var found = List<Stretch>(), reach: Size = 0
  for start in 0..rows.photos.size {
    // This is why a stretch that goes past `reach` is blocked.
    invariant every from in 0..start { stops_by(rows.photos, rows.screen, from, reach) }
    invariant if start == 0 {
      found.is_empty() and reach == 0
    } else {
      not found.is_empty() and not has_layout(rows.photos, rows.screen)
    }

    reach = max(reach, furthest[start])
    if reach == rows.photos.size { break }
    if not may_break(rows.photos, start) { continue }
    if found.last()?.dead_end == reach { found.pop() }
    end = next_break(rows, reach)
    proof validity.blocked_past_reach(rows.photos, rows.screen, start, reach, end)
    found.push(Stretch { start, dead_end: reach, end })
  }

  found
}

spec fn is_furthest(rows: Rows, from: Int, to: Int) -> Bool {
  to <= rows.photos.size
    and connects(rows.photos, rows.screen, from, to)
    and stops_by(rows.photos, rows.screen, from, to)
}

// For each position, the furthest that a run of valid rows from there can get.
fn furthest_ends(rows: Rows) -> List<Size> {
  claim result.size == rows.photos.size + 1
  claim every from in 0..result.size { is_furthest(rows, from, result[from]) }

  var furthest = List<Size>.filled(rows.photos.size + 1, rows.photos.size)
  for start in reverse 0..rows.photos.size {
    invariant every later in start..=rows.photos.size { is_furthest(rows, later, furthest[later]) }

    var reach: Size = start
    for at, row in rows.starting_at[start] {
      invariant reach <= rows.photos.size and connects(rows.photos, rows.screen, start, reach)
      invariant every i in 0..at { furthest[rows.starting_at[start][i].end] <= reach }

      reach = max(reach, furthest[row.end])
    }

    furthest[start] = reach
  }

  furthest
}

// Returns the first position after this one that isn't in the middle of a pair.
fn next_break(rows: Rows, position: Size) -> Size {
  require position < rows.photos.size
  claim position < result <= rows.photos.size

  var next = position + 1
  while not may_break(rows.photos, next) { next += 1 }
  next
}
