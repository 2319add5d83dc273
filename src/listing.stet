// Chooses the layouts that a report lists.
//
// A fallback range that isn't needed mustn't change them or their order (rule 8 in NOTES.md). But
// lone photos that borrow it are left out of the spread, which can. Just where it would, the
// layouts are listed as they are without that range.
import ./evenness { Layout, most_even }
import ./gallery { Screen }
import ./rows { Row, Rows }

// The most even layouts of `rows`, whose screen says which rows are marked and count in the spread.
pub data Listing { rows: Rows, layouts: List<Layout> }

pub fn Listing.new(take rows: Rows, top: Int) -> Listing {
  layouts = most_even(rows, top)
  if layouts.first() is some(first) and borrows_needlessly(rows, first) {
    without = Rows(rows.photos, Screen { ..rows.screen, fallback: none })
    kept = most_even(without, top)
    if cut_positions(kept) != cut_positions(layouts) {
      return Listing { rows: without, layouts: kept }
    }
  }

  Listing { rows, layouts }
}

// Whether some lone photo borrows the fallback range, though this layout fits without it.
fn borrows_needlessly(rows: Rows, layout: Layout) -> Bool {
  rows.screen.alone is none
    and layout.rows.any(row => row.is_lone(rows.photos, rows.screen))
    and layout.rows.all(row => not row.is_outside(rows.screen.rows))
}

fn cut_positions(layouts: [Layout]) -> List<List<Size>> {
  layouts.map(layout => layout.rows.map(row => row.end))
}
