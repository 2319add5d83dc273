// The time and memory that whole reports take. test/large.sh tries larger galleries.
import tasks
import ./gallery { Heights, Photo, Screen }
import ./parser
import ./report { answers, for_screen }
import ./testing/fixtures { crops, screen_600, squares, threes }

test "a whole report takes memory in proportion to the photos, with or without a layout" {
  var photos = squares(each(5000, 50_000))
  last_width = each(1, 9)
  photos[photos.size - 1].width = last_width
  limits = tasks.Limits { memory: 1500 * photos.size }
  report = tasks.isolated(limits: limits, () => for_screen(photos, screen_600(300, 600), 1))
  expect report.has_layout == (last_width == 1)
}

test "one shape in many sizes takes no more memory than in one size" {
  has_many_sizes = each(false, true)
  var text = "screen 1920 rows 1-420\n"
  for number in 1..=200 {
    side = if has_many_sizes { 3000 + 7919 * number % 3001 } else { 1 }
    text.add("photo p{number} {side}x{side}\n")
  }

  gallery = parser.parse(text)
  limits = tasks.Limits { memory: 8 << 20 }
  report = tasks.isolated(limits: limits, () => for_screen(gallery.photos, gallery.screens[0], 1))
  expect report.text.contains("spread 0 px")
}

test "a wide fallback range takes little time or memory for 10,000 photos" {
  var photos = squares(10_000)
  photos[5000].is_alone = true
  alone = Heights { min: 600, max: 600 }
  screen = Screen { ..threes(), alone, fallback: Heights { min: 20, max: 600 } }
  limits = tasks.Limits { cpu: :total(5s), memory: 40 << 20 }
  found = tasks.isolated(limits: limits, () => for_screen(photos, screen, 3))
  expect found.text.lines()[1] == "  Fallback rows needed: 2"
}

test "a slip among 3,000 crops is blamed in little time and memory, with a range from 1 px" {
  var photos = crops(3000)
  photos[0].is_alone = true
  photos[0].is_paired_with_next = true
  rows = Heights { min: 240, max: 420 }
  screen = Screen { width: 1440, rows, fallback: Heights { min: 1, max: 3000 } }
  limits = tasks.Limits { cpu: :total(5s), memory: 20 << 20 }
  found = tasks.isolated(limits: limits, () => for_screen(photos, screen, 3))
  expect found.text.lines()[1] == "  No valid rows can cover p0 to p1 (photos 1-2)"
}

// Something that's put among photos that could otherwise be laid out with no fallback row.
type Trouble = nothing | stranded_square | lone_pair | too_wide

fn Trouble.photos(self) -> List<Photo> {
  lone = Photo { name: "lone", width: 6, height: 1, is_alone: true }
  square = Photo { name: "square", width: 1, height: 1 }
  match self {
    :nothing => []
    :stranded_square => [lone, square, lone]
    :lone_pair => [Photo { ..lone, is_paired_with_next: true }, square]
    :too_wide => [Photo { name: "wide", width: 5000, height: 1 }]
  }
}

// Squares have to go eight to a row, so most runs of them would need a fallback row.
test "a range from 1 px costs little, wherever no valid layout has a very short row" {
  (plain, rows) = each(
    (crops(1600), Heights { min: 240, max: 420 }),
    (squares(1600), Heights { min: 480, max: 480 }),
  )

  trouble = each(Trouble.all)
  place = each(0, 800, 1600)
  photos = plain[..place] + trouble.photos() + plain[place..]
  screen = Screen { width: 3840, rows, fallback: Heights { min: 100, max: 4500 } }
  from_1 = Heights { min: 1, max: 4500 }
  var screens: List<Screen> = [Screen { ..screen, fallback: from_1 }]
  if trouble is :lone_pair | :too_wide { screens.push(Screen { width: 3840, rows: from_1 }) }
  limits = tasks.Limits { cpu: :total(5s), memory: 8 << 20 }
  for wide in screens {
    expect tasks.isolated(limits: limits, () => answers(photos, wide, 1))
      == answers(photos, screen, 1)
  }
}
