part of blocked

// The furthest position up to `limit` that a run of valid rows from `from` gets to.
spec fn furthest_from(spans: Spans, from: Int, limit: Int) -> Int {
  decreases limit - from
  claim from <= result <= max(from, limit) and connects(spans.photos, spans.screen, from, result)
  claim every to in result + 1..=limit { not connects(spans.photos, spans.screen, from, to) }

  if limit <= from { return from }
  if connects(spans.photos, spans.screen, from, limit) { return limit }
  furthest_from(spans, from, limit - 1)
}

// How far rows can get from `start` or any position before it.
spec fn reach_by(spans: Spans, start: Int) -> Int {
  decreases start
  claim start <= result <= max(start, spans.photos.size)

  here = furthest_from(spans, start, spans.photos.size)
  if start <= 0 { here } else { max(here, reach_by(spans, start - 1)) }
}

proof fn reach_is_exact(spans: Spans, start: Int) {
  require 0 <= start
  decreases start
  claim any from in 0..=start {
    connects(spans.photos, spans.screen, from, reach_by(spans, start))
  }

  claim every from in 0..=start {
    stops_by(spans.photos, spans.screen, from, reach_by(spans, start))
  }

  if start > 0 { reach_is_exact(spans, start - 1) }
}

proof fn reach_never_falls(spans: Spans, start: Int, later: Int) {
  about reach_by(spans, start), reach_by(spans, later)

  decreases later

  claim if 0 <= start <= later { reach_by(spans, start) <= reach_by(spans, later) }

  if 0 <= start < later { reach_never_falls(spans, start, later - 1) }
}

proof fn blocked_just_past_reach(spans: Spans, start: Int, end: Int) {
  require 0 <= start <= spans.photos.size < Size.max_items()
  claim is_blocked(spans.photos, spans.screen, start, end) == (reach_by(spans, start) < end)

  reach = reach_by(spans, start)
  reach_is_exact(spans, start)
  if reach < end {
    validity.blocked_past_reach(spans.photos, spans.screen, start, reach, end)
  } else {
    prove every from in 0..=start {
      if connects(spans.photos, spans.screen, from, reach) {
        not is_blocked(spans.photos, spans.screen, start, end)
      }
    } by {
      validity.covered_by_run(spans.photos, spans.screen, from, reach, start, end)
    }
  }
}

proof fn reach_is_a_dead_end(spans: Spans, start: Int) {
  require 0 <= start <= spans.photos.size, not is_inside_pair(spans.photos, start)
  claim is_dead_end(spans.photos, spans.screen, reach_by(spans, start))
  claim not is_inside_pair(spans.photos, reach_by(spans, start))

  reach = reach_by(spans, start)
  reach_is_exact(spans, start)
  prove every from in 0..=start {
    every end in 0..=spans.photos.size {
      if connects(spans.photos, spans.screen, from, reach) {
        not is_inside_pair(spans.photos, reach)
          and not validity.is_valid_row(spans.photos, spans.screen, reach, end)
      }
    }
  } by {
    validity.connects_by_last_row(spans.photos, spans.screen, from, reach)
  }
}

spec fn is_next_break(spans: Spans, position: Int, next: Int) -> Bool {
  position < next <= spans.photos.size
    and not is_inside_pair(spans.photos, next)
    and every between in position + 1..next { is_inside_pair(spans.photos, between) }
}

// Whether rows get further from each later position before `limit` that splits no pair.
spec fn is_last_with_reach(spans: Spans, start: Int, limit: Int) -> Bool {
  every later in start + 1..limit {
    is_inside_pair(spans.photos, later) or reach_by(spans, start) < reach_by(spans, later)
  }
}

proof fn blame_by_reach(spans: Spans, start: Int, end: Int) {
  require spans.photos.size < Size.max_items()
  claim is_to_blame(spans.photos, spans.screen, start, end)
    == (is_stretch(spans.photos, start, end)
      and is_next_break(spans, reach_by(spans, start), end)
      and is_last_with_reach(spans, start, spans.photos.size))

  if not is_stretch(spans.photos, start, end) { return }
  blocked_just_past_reach(spans, start, end)
  if is_next_break(spans, reach_by(spans, start), end)
      and is_last_with_reach(spans, start, spans.photos.size) {
    prove every from in start..end {
      every to in from + 1..=end {
        if is_stretch(spans.photos, from, to) and is_blocked(spans.photos, spans.screen, from, to) {
          from == start and to == end
        }
      }
    } by {
      reach_is_a_dead_end(spans, from)
    }
  }
}

// Whether this is the shortest blocked stretch from its start.
spec fn Stretch.is_shortest(self, spans: Spans) -> Bool {
  is_stretch(spans.photos, @start, @end)
    and @dead_end == reach_by(spans, @start)
    and is_next_break(spans, @dead_end, @end)
}

// Whether the list has, for each dead end, the last start before `limit` that leads to it.
spec fn is_scanned_to(list: [Stretch], spans: Spans, limit: Int) -> Bool {
  opaque

  (every stretch in list {
    stretch.start < limit
      and stretch.is_shortest(spans)
      and is_last_with_reach(spans, stretch.start, limit)
  })
    and (every j in 0..list.size {
      every i in 0..j { list[i].start < list[j].start }
    })
    and every start in 0..limit {
      if not is_inside_pair(spans.photos, start)
          and reach_by(spans, start) < spans.photos.size
          and is_last_with_reach(spans, start, limit) {
        any stretch in list { stretch.start == start }
      }
    }
}

proof fn scan_finds_the_blame(list: [Stretch], spans: Spans) {
  require is_scanned_to(list, spans, spans.photos.size), spans.photos.size < Size.max_items()
  claim lists_the_blame(list, spans.photos, spans.screen)

  prove every stretch in list {
    is_to_blame(spans.photos, spans.screen, stretch.start, stretch.end)
      and stretch.has_true_dead_end(spans.photos, spans.screen)
  } by {
    blame_by_reach(spans, stretch.start, stretch.end)
    reach_is_a_dead_end(spans, stretch.start)
    blocked_just_past_reach(spans, stretch.start, stretch.dead_end)
  }
}
