// Decides whether a screen's lone rows are *set apart*, which means that they're marked `(alone)`
// and left out of the spread.
//
// They are on a screen that has `alone`. On one that has just `fallback`, lone photos may *borrow*
// that range to stand in for `alone`, but only if there's no layout without it. That's because a
// fallback range that isn't needed mustn't change the list of layouts (rule 8 in NOTES.md), and
// leaving rows out of the spread could reorder it.
//
// Which rows are valid doesn't depend on this decision. If the range isn't needed, every lone row
// is within `rows` anyway.
import ./measuring { outside_compares_truly, row_of_one }
import ./spans { Spans }
import ./validity

pub fn sets_lone_rows_apart(spans: Spans) -> Bool {
  claim result == validity.sets_lone_rows_apart(spans.photos, spans.screen)

  spans.screen.alone is not none or borrows(spans)
}

fn borrows(spans: Spans) -> Bool {
  proved require spans.screen.alone is none
  claim result == validity.borrows(spans.photos, spans.screen)

  if spans.screen.fallback is none { return false }

  // The range is needed if there's a fallback row, or a lone row that's outside `rows`.
  proof validity.range_is_for_fallback_and_lone_rows(spans.photos, spans.screen)
  if spans.fallbacks_needed() != 0 { return true }
  for at, photo in spans.photos {
    if not photo.is_alone { continue }
    row = row_of_one(spans.photos, spans.screen, at)
    proof outside_compares_truly(row, spans.photos, spans.screen)
    if row.is_outside(spans.screen.rows) { return true }
  }

  false
}
