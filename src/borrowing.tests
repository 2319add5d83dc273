import ./evenness { most_even }
import ./gallery { Heights, Photo, Screen }
import ./rows { Rows }
import ./testing/fixtures { photos_sized, screen_600 }

// A lone photo of this width and a height of 1, and then four squares.
fn lone_and_squares(width: Int) -> List<Photo> {
  var photos = photos_sized([(width, 1), (1, 1), (1, 1), (1, 1), (1, 1)])
  photos[0].is_alone = true
  photos
}

// Two squares are 300 high, and four are 150.
fn with_fallback() -> Screen {
  Screen { ..screen_600(100, 300), fallback: Heights { min: 50, max: 450 } }
}

// Each listed layout's spread, and the ends of its rows.
fn listed(photos: [Photo], screen: Screen, top: Int = 3) -> Text {
  most_even(Rows(photos, screen), top)
    .map(layout => "{layout.spread.decimal(:down)} {layout.rows.map(row => row.end)}")
    .join("; ")
}

test "a lone row is left out of the spread where the fallback range is needed" {
  expect listed(lone_and_squares(12), with_fallback()) == "0 [1, 3, 5]; 0 [1, 5]"
}

test "a lone row counts in the spread where the fallback range isn't needed" {
  screen = each(screen_600(100, 300), with_fallback())
  expect listed(lone_and_squares(2), screen) == "0 [1, 3, 5]; 150 [1, 5]"
  expect listed(lone_and_squares(4), screen) == "0 [1, 5]; 150 [1, 3, 5]"
  expect listed(lone_and_squares(4), screen, top: 1) == "0 [1, 5]"
}

test "a screen's own alone limits always leave the row out" {
  screen = Screen { ..with_fallback(), alone: Heights { min: 50, max: 450 } }
  expect listed(lone_and_squares(4), screen) == "0 [1, 3, 5]; 0 [1, 5]"
}
