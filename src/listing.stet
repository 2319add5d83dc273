// Chooses the layouts that a report lists.
//
// A fallback range that isn't needed mustn't change them or their order (rule 8 in NOTES.md). Lone
// photos that borrowed it would be left out of the spread, which could. So on a screen that has a
// layout without that range, they don't borrow it.
import ./evenness { Layout, cuts_of, cuts_of_each, lays_out, most_even }
import ./gallery { Screen }
import ./measuring { outside_compares_truly, row_of_one }
import ./rows { Rows }
import ./validity { all_layouts, are_the_first, borrows, has_layout, is_layout, without_fallback }

part proofs/listing

// The most even layouts of `rows`, whose screen says which rows are marked and count in the spread.
pub type Listing { pub readonly rows: Rows, pub readonly layouts: List<Layout> }
  claim every layout in @layouts {
    lays_out(layout.rows, @rows, @rows.photos.size) and layout.has_true_spread(@rows)
  }

pub fn Listing.new(take rows: Rows, top: Int) -> Listing {
  spec photos = (old rows).photos
  spec screen = (old rows).screen
  spec without = without_fallback(screen)

  claim result.rows.photos == photos and result.layouts == most_even(result.rows, top)

  // Lone photos that could borrow the range do so just if the screen has no layout without it.
  claim result.rows.screen
    == if borrows(photos, screen) and has_layout(photos, without) { without } else { screen }

  // Either way, they're valid layouts of the screen that was asked about, and none is missing.
  claim result.layouts.size == min(max(top, 0), all_layouts(photos, screen).size)
    and every layout in result.layouts { is_layout(photos, screen, cuts_of(layout.rows)) }

  // A range that isn't needed changes neither which layouts are listed, nor their order.
  claim if has_layout(photos, without) {
    are_the_first(photos, without, cuts_of_each(result.layouts))
  }

  if is_borrowing(rows) and fits_without_fallback(rows) {
    plain = Rows(rows.photos, Screen { ..rows.screen, fallback: none })
    layouts = most_even(plain, top)
    proof validity.unneeded_fallback_changes_nothing(photos, screen, cuts_of_each(layouts))
    proof listed_are_layouts(plain, layouts, screen)
    return Listing { rows: plain, layouts }
  }

  layouts = most_even(rows, top)
  Listing { rows, layouts }
}

fn is_borrowing(rows: Rows) -> Bool {
  claim result == borrows(rows.photos, rows.screen)

  rows.screen.alone is none
    and rows.screen.fallback is not none
    and rows.photos.any(photo => photo.is_alone)
}

// Whether the screen has a layout without its fallback range.
fn fits_without_fallback(rows: Rows) -> Bool {
  proved require borrows(rows.photos, rows.screen)
  claim result == has_layout(rows.photos, without_fallback(rows.screen)) by {
    validity.range_is_for_fallback_and_lone_rows(rows.photos, rows.screen)
  }

  if rows.fallbacks_needed != 0 { return false }
  for at, photo in rows.photos {
    if not photo.is_alone { continue }
    row = row_of_one(rows.photos, rows.screen, at)
    proof outside_compares_truly(row, rows.photos, rows.screen)
    if row.is_outside(rows.screen.rows) { return false }
  }

  true
}
