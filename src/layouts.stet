// Questions about all of a screen's valid layouts at once, answered without listing them.
import big { Nat }
import ./rows { Rows }
import ./validity {
  all_layouts, connects, has_layout, is_in_every_layout, is_used, is_valid_row, layouts_from,
}

pub fn count(rows: Rows) -> Nat {
  claim result.value() == all_layouts(rows.photos, rows.screen).size

  // The number of ways to lay out the photos from each position on. These get long, so each is
  // dropped once no earlier row can reach it.
  longest = longest_row(rows)
  var ways = List.filled(rows.photos.size + 1, Nat.from_u64(1))
  for start in reverse 0..rows.photos.size {
    invariant every later in start..=min(start + longest - 1, rows.photos.size) {
      ways[later].value() == layouts_from(rows.photos, rows.screen, later, rows.photos.size).size
    }

    var total = Nat.zero()
    spec var counted_to: Int = start
    for at, row in rows.starting_at[start] {
      invariant counted_to == if at == 0 { start } else { rows.starting_at[start][at - 1].end }
      invariant total.value() == layouts_from(rows.photos, rows.screen, start, counted_to).size

      proof validity.invalid_rows_add_nothing(
        rows.photos,
        rows.screen,
        start,
        counted_to,
        row.end - 1,
      )
      total = total.add(ways[row.end])
      spec counted_to = row.end
    }

    proof validity.invalid_rows_add_nothing(
      rows.photos, rows.screen, start, counted_to, rows.photos.size,
    )
    ways[start] = total
    if start + longest < ways.size { ways[start + longest] = Nat.zero() }
  }

  ways[0]
}

// The most photos that any valid row has, or 1 if there's no such row.
fn longest_row(rows: Rows) -> Int {
  claim result >= 1
  claim every start, list in rows.starting_at {
    every row in list { row.end - start <= result }
  }

  var longest = 1
  for start, list in rows.starting_at {
    for row in list { longest = max(longest, row.end - start) }
  }

  longest
}

// Returns the positions between photos at which every valid layout has a break, in order. It's
// empty if there's no layout.
pub fn unavoidable_breaks(rows: Rows) -> List<Size> {
  claim every position: Size {
    result.has(position)
      == (0 < position < rows.photos.size
        and has_layout(rows.photos, rows.screen)
        and is_in_every_layout(rows.photos, rows.screen, position))
  }

  claim if has_layout(rows.photos, rows.screen) {
    result == validity.unavoidable_positions(rows.photos, rows.screen, rows.photos.size)
  }

  proof validity.layout_connects_the_ends(rows.photos, rows.screen)
  is_reached = reached_positions(rows)
  can_finish = finishing_positions(rows)
  if not can_finish[0] { return [] }

  // `furthest` is the latest end of any layout's row that starts before `position`. A break can be
  // avoided just when that's past it.
  var breaks = List<Size>(), furthest: Size = 0
  for position in 0..rows.photos.size {
    invariant furthest == 0
      or any start in 0..position { is_used(rows.photos, rows.screen, start, furthest) }
    invariant every start in 0..position {
      every end in furthest + 1..=rows.photos.size {
        not is_used(rows.photos, rows.screen, start, end)
      }
    }

    prove if position > 0 {
      is_in_every_layout(rows.photos, rows.screen, position) == (furthest <= position)
    } by {
      validity.unavoidable_unless_straddled(rows.photos, rows.screen, position)
    }

    if position > 0 and furthest <= position { breaks.push(position) }
    spec before = furthest
    for at, row in rows.starting_at[position] {
      invariant furthest >= before
      invariant every done in rows.starting_at[position][..at] {
        if is_used(rows.photos, rows.screen, position, done.end) { done.end <= furthest }
      }

      if is_reached[position] and can_finish[row.end] { furthest = max(furthest, row.end) }
    }
  }

  breaks
}

// For each position, whether the photos before it can be laid out.
fn reached_positions(rows: Rows) -> List<Bool> {
  claim result.size == rows.photos.size + 1
  claim every position in 0..result.size {
    result[position] == connects(rows.photos, rows.screen, 0, position)
  }

  var is_reached = List.filled(rows.photos.size + 1, false)
  is_reached[0] = true
  for start in 0..rows.photos.size {
    invariant every end in 0..=rows.photos.size {
      is_reached[end]
        == (end == 0 or any last in 0..start {
          connects(rows.photos, rows.screen, 0, last)
            and is_valid_row(rows.photos, rows.screen, last, end)
        })
    }

    proof validity.connects_by_last_row(rows.photos, rows.screen, 0, start)
    if not is_reached[start] { continue }
    spec before = is_reached
    for at, row in rows.starting_at[start] {
      invariant every end in 0..=rows.photos.size {
        is_reached[end] == (before[end] or any i in 0..at { rows.starting_at[start][i].end == end })
      }

      is_reached[row.end] = true
    }
  }

  is_reached
}

// For each position, whether the photos after it can be laid out.
fn finishing_positions(rows: Rows) -> List<Bool> {
  claim result.size == rows.photos.size + 1
  claim every position in 0..result.size {
    result[position] == connects(rows.photos, rows.screen, position, rows.photos.size)
  }

  var can_finish = List.filled(rows.photos.size + 1, true)
  for start in reverse 0..rows.photos.size {
    can_finish[start] = rows.starting_at[start].any(row => can_finish[row.end])
  }

  can_finish
}
