import tasks
import ./gallery { Heights }
import ./report
import ./testing/fixtures { crops, screen_600, squares }
import ./testing/model { Sample }
import ./testing/samples { samples }

// Rows of three are ordinary, and rows of one or two are fallback rows.
fn threes() -> Screen {
  Screen { ..screen_600(200, 200), fallback: Heights { min: 200, max: 600 } }
}

fn budget(photos: [Photo], screen: Screen) -> Budget? {
  budget_for(photos, screen, Allowed(photos, screen))
}

fn needed(count: Size) -> Size? { budget(squares(count), threes())?.fallbacks_needed() }

test needed {
  3 => 0
  4 => 1
  5 => 1
}

test "there's no budget without a fallback range, or without a layout" {
  expect budget(squares(3), screen_600(200, 200)) is none
  var photos = squares(4)
  for edit photo in photos { photo.is_paired_with_next = true }
  expect budget(photos, threes()) is none
}

test "only the layouts with the fewest fallback rows are counted" {
  // Rows of 2 and 3 need one, in either order. Rows of 1, 3 and 1 would need two.
  expect report.for_screen(squares(5), threes(), 0).text == """
    Screen 600 px (rows 200-200 px, fallback 200-600 px): 2 layouts
      Fallback rows needed: 1
      Unavoidable breaks: none

    """
}

test "the number of fallback rows has no commas" {
  screen = Screen { ..screen_600(700, 700), fallback: Heights { min: 600, max: 700 } }
  expect report.for_screen(squares(1200), screen, 0).text.lines()[1]
    == "  Fallback rows needed: 1200"
}

test "a wide fallback range takes little time or memory for 10,000 photos" {
  var photos = squares(10_000)
  photos[5000].is_alone = true
  alone = Heights { min: 600, max: 600 }
  screen = Screen { ..threes(), alone, fallback: Heights { min: 20, max: 600 } }
  limits = tasks.Limits { cpu: :total(5s), memory: 40 << 20 }
  found = tasks.isolated(limits: limits, () => report.for_screen(photos, screen, 3))
  expect found.text.lines()[1] == "  Fallback rows needed: 2"
}

test "a slip among 3,000 crops is blamed in little time and memory, with a range from 1 px" {
  var photos = crops(3000)
  photos[0].is_alone = true
  photos[0].is_paired_with_next = true
  rows = Heights { min: 240, max: 420 }
  screen = Screen { width: 1440, rows, fallback: Heights { min: 1, max: 3000 } }
  limits = tasks.Limits { cpu: :total(5s), memory: 20 << 20 }
  found = tasks.isolated(limits: limits, () => report.for_screen(photos, screen, 3))
  expect found.text.lines()[1] == "  No valid rows can cover p0 to p1 (photos 1-2)"
}

// The report's count, and its lines after the heading.
fn answers(photos: [Photo], screen: Screen, top: Int) -> Text {
  report.for_screen(photos, screen, top).text.cut_text("): ").1 else panic("there's a heading")
}

// Something that's put among photos that could otherwise be laid out with no fallback row.
type Trouble = nothing | stranded_square | lone_pair | too_wide

fn Trouble.photos(self) -> List<Photo> {
  lone = Photo { name: "lone", width: 6, height: 1, is_alone: true }
  square = Photo { name: "square", width: 1, height: 1 }
  match self {
    :nothing => []
    :stranded_square => [lone, square, lone]
    :lone_pair => [Photo { ..lone, is_paired_with_next: true }, square]
    :too_wide => [Photo { name: "wide", width: 5000, height: 1 }]
  }
}

// Squares have to go eight to a row, so most runs of them would need a fallback row.
test "a range from 1 px costs little, wherever no valid layout has a very short row" {
  (plain, rows) = each(
    (crops(1600), Heights { min: 240, max: 420 }),
    (squares(1600), Heights { min: 480, max: 480 }),
  )

  trouble = each(Trouble.all)
  place = each(0, 800, 1600)
  photos = plain[..place] + trouble.photos() + plain[place..]
  screen = Screen { width: 3840, rows, fallback: Heights { min: 100, max: 4500 } }
  from_1 = Heights { min: 1, max: 4500 }
  var screens: List<Screen> = [Screen { ..screen, fallback: from_1 }]
  if trouble is :lone_pair | :too_wide { screens.push(Screen { width: 3840, rows: from_1 }) }
  limits = tasks.Limits { cpu: :total(5s), memory: 8 << 20 }
  for wide in screens {
    expect tasks.isolated(limits: limits, () => answers(photos, wide, 1))
      == answers(photos, screen, 1)
  }
}

test "a fallback range changes nothing for a screen that has a layout without it" (seed: u64) {
  for sample in samples(seed) {
    without = Screen { ..sample.screen, fallback: none }
    if sample.screen.fallback is none or Sample(sample.photos, without).layouts().is_empty() {
      continue
    }

    found = answers(sample.photos, sample.screen, 50).replace("  Fallback rows needed: 0\n", "")
    expect found == answers(sample.photos, without, 50)
  }
}
