// Finds the photos that are responsible when a screen has no layout.
//
// A stretch of photos is *blocked* if no run of valid rows covers it, even one that takes in photos
// on either side. So moving breaks elsewhere can't help.
import ./gallery { Photo, Screen, may_break }
import ./spans { Spans }
import ./validity {
  connects, has_layout, is_blocked, is_dead_end, is_inside_pair, is_stretch, is_to_blame, stops_by,
}

part proofs/blocked

// The photos `start..end`. Rows can cover it as far as `dead_end`, where no valid row starts.
pub data Stretch { start: Size, dead_end: Size, end: Size }

// Whether `dead_end` is in the stretch, and is just how far rows can cover it.
pub spec fn Stretch.has_true_dead_end(self, photos: [Photo], screen: Screen) -> Bool {
  opaque

  @start <= @dead_end < @end
    and is_dead_end(photos, screen, @dead_end)
    and not is_blocked(photos, screen, @start, @dead_end)
    and is_blocked(photos, screen, @start, @dead_end + 1)
}

// Whether the list has every stretch that's to blame just once, in order, and nothing else.
pub spec fn lists_the_blame(list: [Stretch], photos: [Photo], screen: Screen) -> Bool {
  (every stretch in list {
    is_to_blame(photos, screen, stretch.start, stretch.end)
      and stretch.has_true_dead_end(photos, screen)
  })
    and (every i in 1..list.size { list[i - 1].start < list[i].start })
    and every start in 0..photos.size {
      every end in 0..=photos.size {
        if is_to_blame(photos, screen, start, end) {
          any stretch in list { stretch.start == start and stretch.end == end }
        }
      }
    }
}

// Returns, in order, each blocked stretch that has no shorter one inside it. Pairs are kept whole,
// so that a pair that doesn't fit is one problem and not two.
pub fn stretches(spans: Spans) -> List<Stretch> {
  claim result.is_empty() == has_layout(spans.photos, spans.screen)
  claim lists_the_blame(result, spans.photos, spans.screen)

  proof validity.layout_connects_the_ends(spans.photos, spans.screen)
  furthest = furthest_ends(spans)

  // `reach` is how far rows can get from `start` or any position before it.
  var found = List<Stretch>(), reach: Size = 0
  for start in 0..spans.photos.size {
    invariant if start == 0 {
      found.is_empty() and reach == 0
    } else {
      not found.is_empty()
        and not has_layout(spans.photos, spans.screen)
        and reach == reach_by(spans, start - 1)
    }

    invariant is_scanned_to(found, spans, start)

    reach = max(reach, furthest[start])
    prove reach == reach_by(spans, start)
    if reach == spans.photos.size { break }
    if not may_break(spans.photos, start) { continue }
    if found.last()?.dead_end == reach { found.pop() }
    found.push(Stretch { start, dead_end: reach, end: next_break(spans, reach) })
  }

  proof scan_finds_the_blame(found, spans)
  found
}

spec fn is_furthest(spans: Spans, from: Int, to: Int) -> Bool {
  to <= spans.photos.size
    and connects(spans.photos, spans.screen, from, to)
    and stops_by(spans.photos, spans.screen, from, to)
}

// For each position, the furthest that a run of valid rows from there can get.
fn furthest_ends(spans: Spans) -> List<Size> {
  claim result.size == spans.photos.size + 1
  claim every from in 0..result.size { is_furthest(spans, from, result[from]) }

  var furthest = List<Size>.filled(spans.photos.size + 1, spans.photos.size)
  for start in reverse 0..spans.photos.size {
    invariant every later in start..=spans.photos.size {
      is_furthest(spans, later, furthest[later])
    }

    var reach: Size = start
    ends = spans.valid_ends(start)
    for at, end in ends {
      invariant reach <= spans.photos.size and connects(spans.photos, spans.screen, start, reach)
      invariant every i in 0..at { furthest[ends[i]] <= reach }

      reach = max(reach, furthest[end])
    }

    furthest[start] = reach
  }

  furthest
}

// Returns the first position after this one that isn't in the middle of a pair.
fn next_break(spans: Spans, position: Size) -> Size {
  require position < spans.photos.size
  claim is_next_break(spans, position, result)

  var next = position + 1
  while not may_break(spans.photos, next) { next += 1 }
  next
}
