// Finds the photos that are responsible when a screen has no layout.
//
// A stretch of photos is *blocked* if no run of valid rows covers it, even one that takes in photos
// on either side. So moving breaks elsewhere can't help.
import ./gallery { Photo, Screen }
import ./rows { Rows, may_break }
import ./validity {
  connects, has_layout, is_blocked, is_dead_end, is_inside_pair, is_stretch, is_to_blame, stops_by,
}

part proofs/blocked

// The photos `start..end`. Rows can cover it as far as `dead_end`, where no valid row starts.
pub data Stretch { start: Size, dead_end: Size, end: Size }

// Whether `dead_end` is in the stretch, and is just how far rows can cover it.
pub spec fn Stretch.has_true_dead_end(self, photos: [Photo], screen: Screen) -> Bool {
  opaque

  @start <= @dead_end < @end
    and is_dead_end(photos, screen, @dead_end)
    and not is_blocked(photos, screen, @start, @dead_end)
    and is_blocked(photos, screen, @start, @dead_end + 1)
}

// Whether the list has every stretch that's to blame just once, in order, and nothing else.
pub spec fn lists_the_blame(list: [Stretch], photos: [Photo], screen: Screen) -> Bool {
  (every stretch in list {
    is_to_blame(photos, screen, stretch.start, stretch.end)
      and stretch.has_true_dead_end(photos, screen)
  })
    and (every i in 1..list.size { list[i - 1].start < list[i].start })
    and every start in 0..photos.size {
      every end in 0..=photos.size {
        if is_to_blame(photos, screen, start, end) {
          any stretch in list { stretch.start == start and stretch.end == end }
        }
      }
    }
}

// Returns, in order, each blocked stretch that has no shorter one inside it. Pairs are kept whole,
// so that a pair that doesn't fit is one problem and not two.
pub fn stretches(rows: Rows) -> List<Stretch> {
  claim result.is_empty() == has_layout(rows.photos, rows.screen)
  claim lists_the_blame(result, rows.photos, rows.screen)

  proof validity.layout_connects_the_ends(rows.photos, rows.screen)
  furthest = furthest_ends(rows)

  // `reach` is how far rows can get from `start` or any position before it.
  var found = List<Stretch>(), reach: Size = 0
  for start in 0..rows.photos.size {
    invariant if start == 0 {
      found.is_empty() and reach == 0
    } else {
      not found.is_empty()
        and not has_layout(rows.photos, rows.screen)
        and reach == reach_by(rows, start - 1)
    }

    invariant is_scanned_to(found, rows, start)

    reach = max(reach, furthest[start])
    prove reach == reach_by(rows, start)
    if reach == rows.photos.size { break }
    if not may_break(rows.photos, start) { continue }
    if found.last()?.dead_end == reach { found.pop() }
    found.push(Stretch { start, dead_end: reach, end: next_break(rows, reach) })
  }

  proof scan_finds_the_blame(found, rows)
  found
}

spec fn is_furthest(rows: Rows, from: Int, to: Int) -> Bool {
  to <= rows.photos.size
    and connects(rows.photos, rows.screen, from, to)
    and stops_by(rows.photos, rows.screen, from, to)
}

// For each position, the furthest that a run of valid rows from there can get.
fn furthest_ends(rows: Rows) -> List<Size> {
  claim result.size == rows.photos.size + 1
  claim every from in 0..result.size { is_furthest(rows, from, result[from]) }

  var furthest = List<Size>.filled(rows.photos.size + 1, rows.photos.size)
  for start in reverse 0..rows.photos.size {
    invariant every later in start..=rows.photos.size { is_furthest(rows, later, furthest[later]) }

    var reach: Size = start
    for at, row in rows.starting_at[start] {
      invariant reach <= rows.photos.size and connects(rows.photos, rows.screen, start, reach)
      invariant every i in 0..at { furthest[rows.starting_at[start][i].end] <= reach }

      reach = max(reach, furthest[row.end])
    }

    furthest[start] = reach
  }

  furthest
}

// Returns the first position after this one that isn't in the middle of a pair.
fn next_break(rows: Rows, position: Size) -> Size {
  require position < rows.photos.size
  claim is_next_break(rows, position, result)

  var next = position + 1
  while not may_break(rows.photos, next) { next += 1 }
  next
}
