// Works out the reasons that no row can start at a dead end.
import ./faults { Fault, fault }
import ./fraction { Fraction }
import ./gallery { Photo, Screen }
import ./measuring { Row, measured, stays_too_short }
import ./validity { common_height, is_hopeless, is_too_short, joint_width }

pub data Refusal { row: Row, reason: Fault }

pub spec fn Refusal.is_true(self, photos: [Photo], screen: Screen, start: Int) -> Bool {
  @row.start == start
    and @row.start < @row.end <= photos.size
    and @row.has_true_height(photos, screen)
    and @reason.is_true_of(photos, screen, start, @row.end)
}

// Returns what's wrong with the rows that start at a dead end. Of a run with the same fault, it has
// only the one that comes closest to being valid.
pub fn refusals_at(photos: [Photo], screen: Screen, dead_end: Size) -> List<Refusal> {
  claim not result.is_empty()
  claim every refusal in result { refusal.is_true(photos, screen, dead_end) }

  // No row is left unexplained: however long it is, it has one of the faults that are shown.
  claim every end in dead_end + 1..=photos.size {
    any refusal in result { refusal.reason.is_true_of(photos, screen, dead_end, end) }
  }

  var found = List<Refusal>()
  for at, row in candidates(photos, screen, dead_end) {
    invariant every end in dead_end + 1..=photos.size {
      if end <= dead_end + at or (at > 0 and is_hopeless(photos, screen, dead_end, dead_end + at)) {
        any refusal in found { refusal.reason.is_true_of(photos, screen, dead_end, end) }
      }
    }

    // A row that's too short is only followed by another if it has the `alone` limits. The same
    // reason may explain the rest too.
    if found.last()?.reason == :too_short and row.is_short(photos, screen) {
      prove every end in row.end..=photos.size { is_too_short(photos, screen, dead_end, end) } by {
        stays_too_short(photos, screen, dead_end, row.end, end)
      }

      break
    }

    reason = fault(photos, screen, row) else panic("an allowed row starts at a dead end")
    if found.last()?.reason != reason {
      found.push(Refusal { row, reason })
    } else if reason is :too_tall {
      found[found.size - 1].row = row
    }
  }

  found
}

// Returns the rows of one photo, two photos and so on from `start`, up to and including the first
// that's hopeless: it crowds a lone photo, or it's too short for the limits of the longer rows.
fn candidates(photos: [Photo], screen: Screen, start: Size) -> List<Row> {
  require start < photos.size
  claim not result.is_empty() and start + result.size <= photos.size
  claim every i, row in result {
    row.start == start and row.end == start + i + 1 and row.has_true_height(photos, screen)
  }

  claim start + result.size == photos.size
    or is_hopeless(photos, screen, start, start + result.size)
  claim every end in start + result.size + 1..=photos.size {
    is_hopeless(photos, screen, start, end)
  }

  // No time is spent past a row that's hopeless.
  claim every end in start + 1..start + result.size { not is_hopeless(photos, screen, start, end) }

  var found = List<Row>(), aspect_ratio = Fraction.zero()
  for last in start..photos.size {
    invariant aspect_ratio.equals(
      joint_width(photos, start, last),
      common_height(photos, start, last),
    )

    aspect_ratio = aspect_ratio.plus_ratio(photos[last].width, photos[last].height)
    row = measured(photos, screen, start, last + 1, aspect_ratio)
    is_crowded = last > start and (photos[start].is_alone or photos[last].is_alone)
    has_alone_limits = screen.alone is not none and row.is_lone(photos)
    is_last = is_crowded or (row.is_short(photos, screen) and not has_alone_limits)
    found.push(row)
    if is_last {
      prove every end in last + 1..=photos.size { is_hopeless(photos, screen, start, end) } by {
        stays_too_short(photos, screen, start, last + 1, end)
      }

      break
    }
  }

  found
}
