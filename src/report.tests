import ./gallery { Heights }
import ./testing/fixtures { photos_sized, screen_600, squares, threes }
import ./testing/model { Sample }
import ./testing/model_report { expected_report }
import ./testing/samples { samples }

test "names the photos on each side of an unavoidable break" {
  expect breaks_section(Rows(squares(6), screen_600(300, 300)))
    == "  Unavoidable breaks:\n    between p1 and p2\n    between p3 and p4\n"
  expect breaks_section(Rows(squares(6), screen_600(200, 300))) == "  Unavoidable breaks: none\n"
}

test "only the layouts with the fewest fallback rows are counted" {
  // Rows of 2 and 3 need one, in either order. Rows of 1, 3 and 1 would need two.
  expect for_screen(squares(5), threes(), 0).text == """
    Screen 600 px (rows 200-200 px, fallback 200-600 px): 2 layouts
      Fallback rows needed: 1
      Unavoidable breaks: none

    """
}

test "the number of fallback rows has no commas" {
  screen = Screen { ..screen_600(700, 700), fallback: Heights { min: 600, max: 700 } }
  expect for_screen(squares(1200), screen, 0).text.lines()[1] == "  Fallback rows needed: 1200"
}

test "a count that's too large for 64 bits is printed in full" {
  expect for_screen(squares(65), screen_600(1, 600), 0).text.lines()[0]
    == "Screen 600 px (rows 1-600 px): 18,446,744,073,709,551,616 layouts"
}

test "explains a pair that doesn't fit" {
  var photos = squares(4)
  photos[1].is_paired_with_next = true
  expect for_screen(photos, screen_600(400, 600), 3).text == """
    Screen 600 px (rows 400-600 px): no layout
      No valid rows can cover p1 to p2 (photos 2-3)
        Rules in or beside it: pair p1 p2
        No row can start at p1:
          p1 would split the pair p1 p2
          p1 to p2 would be too short, at 300 px

    """
}

test "a pair isn't the only reason given for a photo that's too wide by itself" {
  var photos = photos_sized([(6, 1), (3, 2)])
  photos[0].is_paired_with_next = true
  expect dead_end_lines(photos, screen_600(200, 400), 0)
    == "    No row can start at p0:\n      p0 would be too short, at 100 px\n"
}

test "explains photos that are stranded on each side of one that's alone" {
  var photos = photos_sized([(1, 1), (3, 1), (1, 1), (1, 1)])
  photos[1].is_alone = true
  expect for_screen(photos, screen_600(50, 200), 3).text == """
    Screen 600 px (rows 50-200 px): no layout
      No valid rows can cover p0 (photo 1)
        Rules in or beside it: alone p1
        No row can start at p0:
          p0 would be too tall, at 600 px
          p0 to p1 wouldn't leave p1 alone
      No valid rows can cover p2 (photo 3)
        Rules in or beside it: alone p1
        No row can start at p2:
          p2 to p3 would be too tall, at 300 px, and no photos are left to add
      No valid rows can cover p3 (photo 4)
        No row can start at p3:
          p3 would be too tall, at 600 px, and no photos are left to add

    """
}

test "a lone row that's too short explains the longer rows only if they're too short too" {
  var photos = squares(3)
  photos[0].is_alone = true
  alone = Heights { min: 700, max: 900 }
  first = "    No row can start at p0:\n      p0 would be too short, at 600 px\n"
  expect dead_end_lines(photos, Screen { ..screen_600(301, 600), alone }, 0) == first
  expect dead_end_lines(photos, Screen { ..screen_600(300, 600), alone }, 0)
    == first + "      p0 to p1 wouldn't leave p0 alone\n"
}

test "a near miss is never printed as if it were on the limit" {
  text =
    for_screen(photos_sized([(999_999, 1_000_000), (2, 1_000_000)]), screen_600(600, 600), 3).text
  expect text.contains("p0 would be too tall, at 600.01 px")
  expect text.contains("p0 to p1 would be too short, at 599.99 px")
}

test "gaps that fill the screen don't show as a negative height" {
  screen = Screen { width: 600, rows: Heights { min: 1, max: 300 }, gap: each(600, 700) }
  expect for_screen(squares(2), screen, 3).text
    .contains("p0 to p1 would have no room beside the gaps")
}

test "each printed layout names every photo once, in order" (seed: u64) {
  for sample in samples(seed) {
    report = for_screen(sample.photos, sample.screen, 3)
    count = sample.layouts().size
    printed = report.text.lines()
      .filter_map(line => line.cut_text(" px  ").1)
      .map(names => names.cut_text("  (").0)
      .join(" ")
    one_layout = sample.photos.map(photo => photo.name).join(" ")
    expect printed == List.filled(min(count, 3), one_layout).join(" ")
    expect report.has_layout == (count > 0)
    expect report.text.contains("No valid rows can cover") == (count == 0)
  }
}

test "the whole report is the model's" (seed: u64, top: u8) {
  for sample in samples(seed) {
    expect for_screen(sample.photos, sample.screen, top).text
      == expected_report(sample, sample.photos.map(photo => photo.name), top)
  }
}

test "a smaller --top gives the start of the same report" (seed: u64) {
  for sample in samples(seed) {
    reports = [0, 1, 2, 3, 10, 100].map(top => for_screen(sample.photos, sample.screen, top).text)
    for at in 1..reports.size { expect reports[at].starts_with(reports[at - 1]) }
  }
}

// The report's count, and its lines after the heading.
pub fn answers(photos: [Photo], screen: Screen, top: Int) -> Text {
  for_screen(photos, screen, top).text.cut_text("): ").1 else panic("there's a heading")
}

test "a fallback range changes nothing for a screen that has a layout without it" (seed: u64) {
  for sample in samples(seed) {
    without = Screen { ..sample.screen, fallback: none }
    if sample.screen.fallback is none or Sample(sample.photos, without).layouts().is_empty() {
      continue
    }

    found = answers(sample.photos, sample.screen, 50).replace("  Fallback rows needed: 0\n", "")
    expect found == answers(sample.photos, without, 50)
  }
}
