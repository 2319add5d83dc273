import ./gallery { Heights, Screen }
import ./testing/fixtures { photos_sized, screen_600, squares }
import ./testing/samples { samples }

fn Layout.cuts(self) -> List<Int> { [0] + @rows.map(row => Int(row.end)) }

test "a tie goes to taller rows, and then to earlier breaks" {
  found = most_even(Rows(squares(4), screen_600(200, 600)), 100)
  expect found.map(layout => "{layout.spread.decimal(:down)} {layout.cuts()}") == [
    "0 [0, 1, 2, 3, 4]",
    "0 [0, 2, 4]",
    "300 [0, 1, 2, 4]",
    "300 [0, 1, 3, 4]",
    "300 [0, 2, 3, 4]",
    "400 [0, 1, 4]",
    "400 [0, 3, 4]",
  ]
}

test "a lone row counts in neither the spread nor the tie that prefers taller rows" {
  var photos = photos_sized([(6, 1), (1, 1), (1, 1), (1, 1), (1, 1)])
  photos[0].is_alone = true
  photos[1].is_paired_with_next = true
  screen = Screen { ..screen_600(150, 600), alone: Heights { min: 100, max: 100 } }
  found = most_even(Rows(photos, screen), 3)
  expect found.map(layout => "{layout.spread.decimal(:down)} {layout.cuts()}")
    == ["0 [0, 1, 3, 5]", "0 [0, 1, 5]", "300 [0, 1, 3, 4, 5]"]
}

test "a layout with only lone rows has spread 0" {
  var photos = photos_sized([(1, 1), (2, 1)])
  for edit photo in photos { photo.is_alone = true }
  lowest = each(300, 301)
  screen = Screen { ..screen_600(1, 1), alone: Heights { min: lowest, max: 600 } }
  found = most_even(Rows(photos, screen), 3)
  expect found.map(layout => "{layout.spread.decimal(:down)} {layout.cuts()}").join("; ")
    == if lowest == 300 { "0 [0, 1, 2]" } else { "" }
}

test "a spread that's too small for a float still counts" {
  huge = Int.max_value()
  found = most_even(Rows(photos_sized([(1, 1), (huge, huge - 1)]), screen_600(1, 600)), 2)
  expect found.map(layout => layout.rows.size) == [1, 2]
}

test "heights that agree to 64 binary places are still told apart" {
  huge = Int.max_value()
  photos = photos_sized([(huge - 1, huge - 2), (huge, huge - 1)])
  found = most_even(Rows(photos, screen_600(1, 600)), 2)
  expect found.map(layout => layout.rows.size) == [1, 2]
  expect found[1].rows[0].height.fixed_point(64) == found[1].rows[1].height.fixed_point(64)
}

test "finds the few even layouts among an astronomical number" {
  found = most_even(Rows(squares(600), screen_600(150, 600)), 5)
  expect found.map(layout => layout.spread.decimal(:down)) == ["0", "0", "0", "0", "50"]
  expect found.map(layout => layout.rows.size) == [600, 300, 200, 150, 199]
}

test "the layouts, their order and their spreads are the model's" (seed: u64, few: u8) {
  for sample in samples(seed) {
    rows = Rows(sample.photos, sample.screen)
    expected = sample.as_listed().layouts_by_evenness()
    for wanted in [Int(few), Int.max_value()] {
      found = most_even(rows, wanted)
      expect found.map(layout => layout.cuts())
        == expected.first_items(wanted).map(layout => layout.cuts)
      for at, layout in found {
        expect expected[at].spread.equals(layout.spread.numerator, layout.spread.denominator)
      }
    }
  }
}
