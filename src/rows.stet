// The table of a screen's valid rows, with their heights. `Spans` says which rows those are.
import ./borrowing
import ./gallery { Photo, Screen }
import ./measuring { Row, rows_from }
import ./spans { Spans }
import ./validity { fallbacks_needed, is_valid_row, sets_lone_rows_apart }

pub type Rows {
  pub readonly photos: List<Photo>,
  pub readonly screen: Screen,
  pub readonly starting_at: List<List<Row>>,  // Each list has the row with fewest photos first.
  pub readonly fallbacks_needed: Size?,       // It's none without a fallback range or a layout.
  pub readonly sets_lone_rows_apart: Bool,
}
  claim @sets_lone_rows_apart == sets_lone_rows_apart(@photos, @screen)
  claim @fallbacks_needed == fallbacks_needed(@photos, @screen)
  claim @starting_at.size == @photos.size
  claim every start in 0..@photos.size {
    lists_valid_rows(@starting_at[start], @photos, @screen, start)
  }

// Whether the list has every valid row from `start` just once, in order, and nothing else.
pub spec fn lists_valid_rows(list: [Row], photos: [Photo], screen: Screen, start: Int) -> Bool {
  (every row in list {
    row.start == start and is_valid_row(photos, screen, start, row.end)
  })
    and (every row in list { row.has_true_height(photos, screen) })
    and (every j in 0..list.size {
      every i in 0..j { list[i].end < list[j].end }
    })
    and every end in 0..=photos.size {
      if is_valid_row(photos, screen, start, end) {
        any row in list { row.end == end }
      }
    }
}

// This is for claims and tests. A report looks at the spans first, in case there's no layout.
pub fn Rows.new(photos: [Photo], screen: Screen) -> Rows {
  claim result.photos == photos and result.screen == screen

  Rows.of(Spans(photos, screen))
}

pub fn Rows.of(take spans: Spans) -> Rows {
  claim result.photos == (old spans).photos and result.screen == (old spans).screen

  var starting_at = List<List<Row>>()
  for start in 0..spans.photos.size { starting_at.push(valid_rows(spans, start)) }
  fallbacks_needed = spans.fallbacks_needed()
  sets_lone_rows_apart = borrowing.sets_lone_rows_apart(spans)
  Rows {
    photos: spans.photos,
    screen: spans.screen,
    starting_at,
    fallbacks_needed,
    sets_lone_rows_apart,
  }
}

fn valid_rows(spans: Spans, start: Size) -> List<Row> {
  require start < spans.photos.size
  claim lists_valid_rows(result, spans.photos, spans.screen, start)

  rows_from(spans.photos, spans.screen, start, spans.valid_ends(start))
}

// Whether this row is marked `(alone)`, and is left out of the spread.
pub fn Rows.is_set_apart(self, row: Row) -> Bool {
  claim result == validity.is_set_apart(@photos, @screen, row.start, row.end)

  @sets_lone_rows_apart and row.is_lone(@photos)
}

// Comparing heights is slow enough to show in a long list of layouts, so it's skipped where no
// fallback row is needed.
pub fn Rows.is_fallback(self, row: Row) -> Bool {
  proved require is_valid_row(@photos, @screen, row.start, row.end)
  proved require row.has_true_height(@photos, @screen)
  claim result == validity.is_fallback_row(@photos, @screen, row.start, row.end)

  proof validity.no_fallback_row_unless_needed(@photos, @screen, row.start, row.end)
  @fallbacks_needed != 0 and row.is_fallback(@photos, @screen)
}
