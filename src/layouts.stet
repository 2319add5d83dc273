// Questions about all of a screen's valid layouts at once, answered without listing them.
import big { Nat }
import ./rows { Rows }
import ./validity { all_layouts, is_valid_row, layouts_from }

pub fn count(rows: Rows) -> Nat {
  claim result.value() == all_layouts(rows.photos, rows.screen).size

  // The number of ways to lay out the photos from each position on.
  var ways = List.filled(rows.photos.size + 1, Nat.from_u64(1))
  for start in reverse 0..rows.photos.size {
    invariant every later in start..=rows.photos.size {
      ways[later].value() == layouts_from(rows.photos, rows.screen, later, rows.photos.size).size
    }

    var total = Nat.zero()
    spec var counted_to: Int = start
    for at, row in rows.starting_at[start] {
      invariant counted_to == if at == 0 { start } else { rows.starting_at[start][at - 1].end }
      invariant total.value() == layouts_from(rows.photos, rows.screen, start, counted_to).size

      proof validity.invalid_rows_add_nothing(
        rows.photos,
        rows.screen,
        start,
        counted_to,
        row.end - 1,
      )
      total = total.add(ways[row.end])
      spec counted_to = row.end
    }

    proof validity.invalid_rows_add_nothing(
      rows.photos, rows.screen, start, counted_to, rows.photos.size,
    )
    ways[start] = total
  }

  ways[0]
}

// Returns the positions between photos at which every valid layout has a break, in order. It's
// empty if there's no layout.
pub fn unavoidable_breaks(rows: Rows) -> List<Size> {
  is_reached = reached_positions(rows)
  can_finish = finishing_positions(rows)

  // `furthest` is the latest end of any layout's row that starts before `position`. A break can be
  // avoided just when that's past it.
  var breaks = List<Size>(), furthest: Size = 0
  for position in 0..rows.photos.size {
    if position > 0 and furthest == position { breaks.push(position) }
    for row in rows.starting_at[position] {
      if is_reached[position] and can_finish[row.end] { furthest = max(furthest, row.end) }
    }
  }

  breaks
}

// For each position, whether the photos before it can be laid out.
fn reached_positions(rows: Rows) -> List<Bool> {
  var is_reached = List.filled(rows.photos.size + 1, false)
  is_reached[0] = true
  for start in 0..rows.photos.size {
    if not is_reached[start] { continue }
    for row in rows.starting_at[start] { is_reached[row.end] = true }
  }

  is_reached
}

// For each position, whether the photos after it can be laid out.
fn finishing_positions(rows: Rows) -> List<Bool> {
  var can_finish = List.filled(rows.photos.size + 1, true)
  for start in reverse 0..rows.photos.size {
    can_finish[start] = rows.starting_at[start].any(row => can_finish[row.end])
  }

  can_finish
}
