import ./gallery { Heights }
import ./measuring { rows_from }
import ./testing/fixtures { screen_600, squares }

test "a row right on either fallback limit is allowed, and one right on a row limit isn't a fallback" {
  photos = squares(5)
  screen = Screen { ..screen_600(200, 300), fallback: Heights { min: 150, max: 600 } }
  tried = rows_from(photos, screen, 0, [1, 2, 3, 4, 5])
  expect tried.map(row => fault(photos, screen, row)) == [none, none, none, none, :too_short]
  expect tried[..4].map(row => row.is_fallback(photos, screen)) == [true, false, false, true]
}
