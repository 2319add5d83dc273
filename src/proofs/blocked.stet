part of blocked

// The furthest position up to `limit` that a run of valid rows from `from` gets to.
spec fn furthest_from(rows: Rows, from: Int, limit: Int) -> Int {
  decreases limit - from
  claim from <= result <= max(from, limit) and connects(rows.photos, rows.screen, from, result)
  claim every to in result + 1..=limit { not connects(rows.photos, rows.screen, from, to) }

  if limit <= from { return from }
  if connects(rows.photos, rows.screen, from, limit) { return limit }
  furthest_from(rows, from, limit - 1)
}

// How far rows can get from `start` or any position before it.
spec fn reach_by(rows: Rows, start: Int) -> Int {
  decreases start
  claim start <= result <= max(start, rows.photos.size)

  here = furthest_from(rows, start, rows.photos.size)
  if start <= 0 { here } else { max(here, reach_by(rows, start - 1)) }
}

proof fn reach_is_exact(rows: Rows, start: Int) {
  require 0 <= start
  decreases start
  claim any from in 0..=start {
    connects(rows.photos, rows.screen, from, reach_by(rows, start))
  }

  claim every from in 0..=start {
    stops_by(rows.photos, rows.screen, from, reach_by(rows, start))
  }

  if start > 0 { reach_is_exact(rows, start - 1) }
}

proof fn reach_never_falls(rows: Rows, start: Int, later: Int) {
  about reach_by(rows, start), reach_by(rows, later)

  decreases later

  claim if 0 <= start <= later { reach_by(rows, start) <= reach_by(rows, later) }

  if 0 <= start < later { reach_never_falls(rows, start, later - 1) }
}

proof fn blocked_just_past_reach(rows: Rows, start: Int, end: Int) {
  require 0 <= start <= rows.photos.size < Size.max_items()
  claim is_blocked(rows.photos, rows.screen, start, end) == (reach_by(rows, start) < end)

  reach = reach_by(rows, start)
  reach_is_exact(rows, start)
  if reach < end {
    validity.blocked_past_reach(rows.photos, rows.screen, start, reach, end)
  } else {
    prove every from in 0..=start {
      if connects(rows.photos, rows.screen, from, reach) {
        not is_blocked(rows.photos, rows.screen, start, end)
      }
    } by {
      validity.covered_by_run(rows.photos, rows.screen, from, reach, start, end)
    }
  }
}

proof fn reach_is_a_dead_end(rows: Rows, start: Int) {
  require 0 <= start <= rows.photos.size, not is_inside_pair(rows.photos, start)
  claim is_dead_end(rows.photos, rows.screen, reach_by(rows, start))
  claim not is_inside_pair(rows.photos, reach_by(rows, start))

  reach = reach_by(rows, start)
  reach_is_exact(rows, start)
  prove every from in 0..=start {
    every end in 0..=rows.photos.size {
      if connects(rows.photos, rows.screen, from, reach) {
        not is_inside_pair(rows.photos, reach)
          and not validity.is_valid_row(rows.photos, rows.screen, reach, end)
      }
    }
  } by {
    validity.connects_by_last_row(rows.photos, rows.screen, from, reach)
  }
}

spec fn is_next_break(rows: Rows, position: Int, next: Int) -> Bool {
  position < next <= rows.photos.size
    and not is_inside_pair(rows.photos, next)
    and every between in position + 1..next { is_inside_pair(rows.photos, between) }
}

// Whether rows get further from each later position before `limit` that splits no pair.
spec fn is_last_with_reach(rows: Rows, start: Int, limit: Int) -> Bool {
  every later in start + 1..limit {
    is_inside_pair(rows.photos, later) or reach_by(rows, start) < reach_by(rows, later)
  }
}

proof fn blame_by_reach(rows: Rows, start: Int, end: Int) {
  require rows.photos.size < Size.max_items()
  claim is_to_blame(rows.photos, rows.screen, start, end)
    == (is_stretch(rows.photos, start, end)
      and is_next_break(rows, reach_by(rows, start), end)
      and is_last_with_reach(rows, start, rows.photos.size))

  if not is_stretch(rows.photos, start, end) { return }
  blocked_just_past_reach(rows, start, end)
  if is_next_break(rows, reach_by(rows, start), end)
      and is_last_with_reach(rows, start, rows.photos.size) {
    prove every from in start..end {
      every to in from + 1..=end {
        if is_stretch(rows.photos, from, to) and is_blocked(rows.photos, rows.screen, from, to) {
          from == start and to == end
        }
      }
    } by {
      reach_is_a_dead_end(rows, from)
    }
  }
}

// Whether this is the shortest blocked stretch from its start.
spec fn Stretch.is_shortest(self, rows: Rows) -> Bool {
  is_stretch(rows.photos, @start, @end)
    and @dead_end == reach_by(rows, @start)
    and is_next_break(rows, @dead_end, @end)
}

// Whether the list has, for each dead end, the last start before `limit` that leads to it.
spec fn is_scanned_to(list: [Stretch], rows: Rows, limit: Int) -> Bool {
  opaque

  (every stretch in list {
    stretch.start < limit
      and stretch.is_shortest(rows)
      and is_last_with_reach(rows, stretch.start, limit)
  })
    and (every j in 0..list.size {
      every i in 0..j { list[i].start < list[j].start }
    })
    and every start in 0..limit {
      if not is_inside_pair(rows.photos, start)
          and reach_by(rows, start) < rows.photos.size
          and is_last_with_reach(rows, start, limit) {
        any stretch in list { stretch.start == start }
      }
    }
}

proof fn scan_finds_the_blame(list: [Stretch], rows: Rows) {
  require is_scanned_to(list, rows, rows.photos.size), rows.photos.size < Size.max_items()
  claim lists_the_blame(list, rows.photos, rows.screen)

  prove every stretch in list {
    is_to_blame(rows.photos, rows.screen, stretch.start, stretch.end)
      and stretch.has_true_dead_end(rows.photos, rows.screen)
  } by {
    blame_by_reach(rows, stretch.start, stretch.end)
    reach_is_a_dead_end(rows, stretch.start)
    blocked_just_past_reach(rows, stretch.start, stretch.dead_end)
  }
}
