import tasks
import ./gallery { Heights }
import ./testing/fixtures { photos_sized, screen_600, squares }
import ./testing/samples { samples }

// Where each row of the table starts and ends.
fn listed_rows(photos: [Photo], screen: Screen) -> Text {
  found = Rows(photos, screen)
  found.starting_at.flat_map(list => list.map(row => "{row.start}..{row.end}")).join(" ")
}

test "a row right on either limit is accepted" {
  expect listed_rows(squares(3), screen_600(200, 300)) == "0..2 0..3 1..3"
  expect listed_rows(squares(3), screen_600(201, 300)) == "0..2 1..3"
  expect listed_rows(squares(3), screen_600(200, 299)) == "0..3"
}

test "a row on the limit is accepted where floats would miss it" {
  expect 600.0 / (0.1 + 0.2) != 2000.0
  expect listed_rows(photos_sized([(1, 10), (2, 10)]), screen_600(2000, 2000)) == "0..2"
}

test "a row that's a hair past a limit is refused" {
  huge = Int.max_value()
  expect listed_rows(photos_sized([(huge, huge - 1)]), screen_600(600, 700)) == ""
  expect listed_rows(photos_sized([(huge - 1, huge)]), screen_600(500, 600)) == ""
}

test "the largest numbers don't overflow" {
  huge = Int.max_value()
  screen = Screen { width: huge, rows: Heights { min: 1, max: huge }, gap: huge }
  expect listed_rows(photos_sized([(huge, huge), (huge, 1), (1, huge)]), screen) == "0..1 1..2"
}

test "gaps go between photos, and aren't scaled" {
  screen = Screen { width: 620, rows: Heights { min: 200, max: 200 }, gap: 10 }
  expect listed_rows(squares(3), screen) == "0..3"
}

test "no row starts or ends inside a pair" {
  var photos = squares(3)
  photos[0].is_paired_with_next = true
  expect listed_rows(photos, screen_600(1, 600)) == "0..2 0..3 2..3"
}

test "a photo that needs a row alone has one, and still has to fit the limits" {
  var photos = squares(3)
  photos[1].is_alone = true
  expect listed_rows(photos, screen_600(1, 600)) == "0..1 1..2 2..3"
  expect listed_rows(photos, screen_600(1, 599)) == ""
}

test "a lone row has to meet the alone limits, and no others" {
  var photos = squares(3)
  photos[0].is_alone = true
  screen = screen_600(300, 300)
  expect listed_rows(photos, Screen { ..screen, alone: Heights { min: 600, max: 600 } })
    == "0..1 1..3"
  missed = each(Heights { min: 601, max: 900 }, Heights { min: 1, max: 599 })
  expect listed_rows(photos, Screen { ..screen_600(300, 600), alone: missed }) == "1..2 1..3 2..3"
}

test "lone photos keep the work small, even with no lower limit on height" {
  var photos = squares(10_000)
  for at in 0..photos.size by 3 { photos[at].is_alone = true }
  screen = Screen { width: 10_000, rows: Heights { min: 1, max: 10_000 } }
  found = tasks.isolated(limits: tasks.Limits { cpu: :total(3s) }, () => Rows(photos, screen))
  expect found.starting_at.sum(list => list.size) == 3334 + 3 * 3333
}

test "a long chain of pairs keeps the work small" {
  var photos = squares(5000)
  for edit photo in photos { photo.is_paired_with_next = true }
  screen = Screen { width: 10_000, rows: Heights { min: 1, max: 10_000 } }
  found = tasks.isolated(limits: tasks.Limits { cpu: :total(3s) }, () => Rows(photos, screen))
  expect found.starting_at.sum(list => list.size) == 1
}

test "the rows and their heights are the model's" (seed: u64) {
  for sample in samples(seed) {
    layouts = sample.layouts()
    has_fallback_and_layout = sample.screen.fallback is not none and not layouts.is_empty()
    used = layouts.flat_map(cuts => List.filled_by(cuts.size - 1, i => (cuts[i], cuts[i + 1])))
    for start, list in Rows(sample.photos, sample.screen).starting_at {
      for end in start + 1..=sample.photos.size {
        expect list.any(row => row.end == end)
          == if has_fallback_and_layout {
            used.has((start, end))
          } else {
            sample.accepts(start, end)
          }
      }

      for row in list {
        height = sample.height(row.start, row.end)
        expect height.equals(row.height.numerator, row.height.denominator)
      }
    }
  }
}
