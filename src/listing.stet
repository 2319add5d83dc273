// Chooses the layouts that a report lists.
//
// A fallback range that isn't needed mustn't change them or their order (rule 8 in NOTES.md). But
// lone photos that borrow it are left out of the spread, which can. Just where it would, the
// layouts are listed as they are without that range.
import ./evenness { Layout, cuts_of, cuts_of_each, lays_out, most_even }
import ./gallery { Screen }
import ./rows { Row, Rows, outside_compares_truly }
import ./validity {
  all_layouts, are_the_first, borrows, has_layout, is_layout, is_outside_rows, without_fallback,
}

part proofs/listing

// The most even layouts of `rows`, whose screen says which rows are marked and count in the spread.
pub type Listing { pub readonly rows: Rows, pub readonly layouts: List<Layout> }
  claim every layout in @layouts {
    lays_out(layout.rows, @rows, @rows.photos.size) and layout.has_true_spread(@rows)
  }

pub fn Listing.new(take rows: Rows, top: Int) -> Listing {
  spec photos = (old rows).photos
  spec screen = (old rows).screen
  spec without = without_fallback(screen)

  claim result.rows.photos == photos and result.layouts == most_even(result.rows, top)

  // The screen is only changed if it has a layout without its range, and the list would differ.
  claim if screen.fallback_includes_rows() and result.rows.screen != screen {
    result.rows.screen == without
      and borrows(photos, screen)
      and has_layout(photos, without)
      and cuts_of_each(result.layouts) != cuts_of_each(most_even(old rows, top))
  }

  // Either way, they're valid layouts of the screen that was asked about, and none is missing.
  claim if screen.fallback_includes_rows() {
    result.layouts.size == min(max(top, 0), all_layouts(photos, screen).size)
      and every layout in result.layouts { is_layout(photos, screen, cuts_of(layout.rows)) }
  }

  // A range that isn't needed changes neither which layouts are listed, nor their order.
  claim if screen.fallback_includes_rows() and has_layout(photos, without) {
    are_the_first(photos, without, cuts_of_each(result.layouts))
  }

  layouts = most_even(rows, top)
  proof if screen.fallback_includes_rows() and has_layout(photos, without) {
    validity.unneeded_fallback_changes_nothing(photos, screen, cuts_of_each(layouts))
  }

  if is_borrowing(rows) and layouts.first() is some(first) and fits_rows(rows, first) {
    plain = Rows(rows.photos, Screen { ..rows.screen, fallback: none })
    kept = most_even(plain, top)
    proof if screen.fallback_includes_rows() { listed_are_layouts(plain, kept, screen) }
    if not have_same_cuts(kept, layouts) { return Listing { rows: plain, layouts: kept } }
  }

  Listing { rows, layouts }
}

fn is_borrowing(rows: Rows) -> Bool {
  claim result == borrows(rows.photos, rows.screen)

  rows.screen.alone is none
    and rows.screen.fallback is not none
    and rows.photos.any(photo => photo.is_alone)
}

// Whether all of a valid layout's rows are within `rows`. If one layout's are, all of theirs are.
fn fits_rows(rows: Rows, layout: Layout) -> Bool {
  proved require rows.screen.alone is none, lays_out(layout.rows, rows, rows.photos.size)
  claim if rows.screen.fallback_includes_rows() {
    result == has_layout(rows.photos, without_fallback(rows.screen))
  }

  proof fitting_rows_need_no_range(layout.rows, rows)
  layout.rows.all(row => not row.is_outside(rows.screen.rows))
}

fn have_same_cuts(a: [Layout], b: [Layout]) -> Bool {
  claim result == (cuts_of_each(a) == cuts_of_each(b))

  if a.size != b.size { return false }
  for at in 0..a.size {
    if cut_positions(a[at]) != cut_positions(b[at]) { return false }
  }

  true
}

fn cut_positions(layout: Layout) -> List<Int> {
  claim result == cuts_of(layout.rows)

  var positions: List<Int> = [0]
  for row in layout.rows { positions.push(row.end) }

  positions
}
