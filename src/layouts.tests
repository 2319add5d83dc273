import tasks
import ./testing/fixtures { screen_600, squares }
import ./testing/samples { samples }

test "rows of one or two photos give a Fibonacci number" {
  expect count(Rows(squares(10), screen_600(300, 600))).decimal() == "89"
  expect count(Rows(squares(100), screen_600(300, 600))).decimal() == "573147844013817084101"
}

test "when any row will do, each position doubles the count" {
  expect count(Rows(squares(130), screen_600(1, 600))) == Nat.from_u64(2).pow(129)
}

test "counting a long gallery takes little memory" {
  rows = Rows(squares(40_000), screen_600(300, 600))
  total = tasks.isolated(limits: tasks.Limits { memory: 8 << 20 }, () => count(rows))
  expect total.decimal().size == 8360  // The 40,001st Fibonacci number.
}

test "the count is the model's" (seed: u64) {
  for sample in samples(seed) {
    expect count(Rows(sample.photos, sample.screen)).decimal() == "{sample.layouts().size}"
  }
}

test "both sides of a photo that's alone are unavoidable" {
  var photos = squares(5)
  photos[2].is_alone = true
  expect unavoidable_breaks(Rows(photos, screen_600(1, 600))) == [2, 3]
}

test "a valid row that no layout can use doesn't make a break avoidable" {
  // The middle two make a row, but would leave one photo on each side.
  expect unavoidable_breaks(Rows(squares(4), screen_600(300, 300))) == [2]
}

test "with no layout, no break is called unavoidable" {
  expect unavoidable_breaks(Rows(squares(5), screen_600(300, 300))).is_empty()
}

test "the unavoidable breaks are those in all of the model's layouts" (seed: u64) {
  for sample in samples(seed) {
    all = sample.layouts()
    var expected = List<Size>()
    for position in 1..sample.photos.size {
      if not all.is_empty() and all.all(cuts => cuts.has(position)) { expected.push(position) }
    }

    expect unavoidable_breaks(Rows(sample.photos, sample.screen)) == expected
  }
}
