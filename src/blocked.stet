// Finds the photos that are responsible when a screen has no layout.
//
// A stretch of photos is *blocked* if no run of valid rows covers it, even one that takes in photos
// on either side. So moving breaks elsewhere can't help.
import ./rows { Rows, may_break }

// The photos `start..end`. Rows can cover it as far as `dead_end`, where no valid row starts.
pub data Stretch { start: Size, dead_end: Size, end: Size }

// Returns, in order, each blocked stretch that has no shorter one inside it. Pairs are kept whole,
// so that a pair that doesn't fit is one problem and not two.
pub fn stretches(rows: Rows) -> List<Stretch> {
  furthest = furthest_ends(rows)

  // `reach` is how far rows can get from `start` or any position before it.
  var found = List<Stretch>(), reach: Size = 0
  for start in 0..rows.photos.size {
    reach = max(reach, furthest[start])
    if reach == rows.photos.size { break }
    if not may_break(rows.photos, start) { continue }
    if found.last()?.dead_end == reach { found.pop() }
    found.push(Stretch { start, dead_end: reach, end: next_break(rows, reach) })
  }

  found
}

// For each position, the furthest that a run of valid rows from there can get.
fn furthest_ends(rows: Rows) -> List<Size> {
  var furthest = List<Size>.filled(rows.photos.size + 1, rows.photos.size)
  for start in reverse 0..rows.photos.size {
    var reach: Size = start
    for row in rows.starting_at[start] { reach = max(reach, furthest[row.end]) }
    furthest[start] = reach
  }

  furthest
}

// Returns the first position after this one that isn't in the middle of a pair.
fn next_break(rows: Rows, position: Size) -> Size {
  require position < rows.photos.size

  var next = position + 1
  while not may_break(rows.photos, next) { next += 1 }
  next
}
