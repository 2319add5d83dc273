// Draws galleries and screens to compare with the model, and tests that they're varied enough.
import random { Rng }
import ../gallery { Heights, Photo, Screen }
import ./model { Sample }

pub fn samples(seed: u64) -> List<Sample> {
  var rng = random.new(seed), found = List<Sample>()
  for _ in 0..12 { found.push(round_sample(edit rng)) }
  for _ in 0..4 { found.push(varied_sample(edit rng)) }
  for _ in 0..12 {
    found.push(with_drawn_options(round_sample(edit rng), edit rng))
  }

  for _ in 0..4 {
    found.push(with_drawn_options(varied_sample(edit rng), edit rng))
  }

  for _ in 0..6 { found.push(borrowing_sample(edit rng)) }
  found
}

// A small gallery with round numbers, so that rows often tie or fall right on a limit.
fn round_sample(edit rng: Rng) -> Sample {
  variety = 1 + rng.below(4)
  rule_odds = 4 + rng.below(30)
  var photos = List<Photo>()
  for index in 0..1 + rng.below(10) {
    photos.push(Photo {
      name: "p{index}",
      width: 2 + rng.below(variety),
      height: 2 + rng.below(variety),
      is_alone: rng.below(2 * rule_odds) == 0,
      is_paired_with_next: rng.below(rule_odds) == 0,
    })
  }

  min_height = 50 * (1 + rng.below(5))
  max_height = min_height + 50 * rng.below(14)
  gap = [0, 0, 10, 200][rng.below(4)]
  Sample(photos, Screen { width: 600, rows: Heights { min: min_height, max: max_height }, gap })
}

// Up to 30 photos of any size, on a screen of any width.
fn varied_sample(edit rng: Rng) -> Sample {
  photos = varied_photos(edit rng, 30)
  screen = varied_screen(edit rng)
  Sample(photos.first_items(affordable_size(Sample(photos, screen))), screen)
}

// A small gallery with a lone photo, on a screen that has `fallback` and no `alone`.
fn borrowing_sample(edit rng: Rng) -> Sample {
  sample = round_sample(edit rng)
  var photos = copy sample.photos
  photos[rng.below(photos.size)].is_alone = true
  rows = sample.screen.rows
  fallback = Heights { min: rows.min / rng.between(1, 3), max: rows.max * rng.between(1, 6) }
  Sample(photos, Screen { ..sample.screen, fallback })
}

// The same gallery with more lone photos, on a screen that may have `alone` and `fallback`.
fn with_drawn_options(sample: Sample, edit rng: Rng) -> Sample {
  var photos = copy sample.photos
  odds = [1, 3, 6, 12, 30][rng.below(5)]
  for edit photo in photos {
    if rng.below(odds) == 0 { photo.is_alone = true }
  }

  screen = with_options(sample.screen, edit rng)
  Sample(photos.first_items(affordable_size(Sample(photos, screen))), screen)
}

// Its new limits are simple parts of the screen's width and its rows, so that rows often fall right
// on one.
pub fn with_options(screen: Screen, edit rng: Rng) -> Screen {
  var changed = screen
  if rng.chance(0.7) {
    low = screen.width / [1, 2, 3, 6, 12][rng.below(5)]
    high = [screen.width, screen.width.saturating_mul(2), Int.max_value(), low][rng.below(4)]
    changed.alone = Heights { min: low, max: high }
  }

  if rng.chance(0.7) {
    low = if rng.chance(0.2) { 1 } else { max(screen.rows.min / rng.between(1, 3), 1) }
    changed.fallback = Heights { min: low, max: screen.rows.max.saturating_mul(rng.between(1, 6)) }
  }

  changed
}

// How many of the photos can be kept before there are too many runs of rows to try them all.
fn affordable_size(sample: Sample) -> Int {
  var runs_ending_at: List<Int> = [0]
  for end in 1..=sample.photos.size {
    runs =
      List.filled_by(end, start => Int(sample.accepts(start, end)) * (1 + runs_ending_at[start]))
    runs_ending_at.push(runs.sum())
    if runs_ending_at.sum() > 2000 { return end - 1 }
  }

  sample.photos.size
}

// Rows of `near_squares` have heights that differ only after 64 binary places.
type Shapes = small | cameras | crops | near_squares

const camera_sizes = [(6000, 4000), (4000, 6000), (4032, 3024), (3000, 3000), (9000, 3000), (3, 2)]

pub fn varied_photos(edit rng: Rng, max_count: Int) -> List<Photo> {
  shapes = Shapes.all[rng.below(Shapes.all.size)]
  rule_odds = rng.between(2, 30)
  var photos = List<Photo>()
  for index in 0..rng.between(1, max_count) {
    (width, height) = match shapes {
      :small => (rng.between(1, 4), rng.between(1, 4))
      :cameras => camera_sizes[rng.below(camera_sizes.size)]
      :crops => (rng.between(2000, 7000), rng.between(2000, 7000))
      :near_squares => {
        side = Int.max_value() - rng.below(4)
        (side, side - rng.below(2))
      }
    }

    photos.push(Photo {
      name: "p{index}",
      width,
      height,
      is_alone: rng.below(3 * rule_odds) == 0,
      is_paired_with_next: rng.below(rule_odds) == 0,
    })
  }

  photos
}

// Its limits are the heights of rows of a few squares, so that there's often a layout.
pub fn varied_screen(edit rng: Rng) -> Screen {
  widths = [390, 1200, 3840, rng.between(12, 5000), Int.max_value()]
  width = widths[rng.below(widths.size)]
  gaps = [0, 0, 0, 1, 8, rng.below(40), width / 3]
  fewest = [1, 1, 2, 3, 5][rng.below(5)]
  most = fewest + rng.between(1, 5)
  gap = gaps[rng.below(gaps.size)]
  Screen { width, rows: Heights { min: width / most, max: width / fewest }, gap }
}

test "the samples often have no layout, one, and many" {
  var counts = List<Int>()
  for seed in 0..20 {
    counts.append(samples(u64(seed)).map(sample => sample.layouts().size))
  }

  expect counts.count(n => n == 0) >= 20
  expect counts.count(n => n == 1) >= 20
  expect counts.count(n => n >= 10) >= 20
}

test "the varied samples are often long, with a choice of layouts or with none" {
  var rng = random.new(1)
  long = List.filled_by(100, _ => varied_sample(edit rng)).filter(each => each.photos.size > 12)
  expect long.count(sample => sample.layouts().size >= 20) >= 10
  expect long.count(sample => sample.layouts().is_empty()) >= 10
}

test "the samples often need no fallback rows, one, or several, and often have no layout even so" {
  all = List.filled_by(30, seed => samples(u64(seed))).flat_map(list => list)
  totals = all
    .filter(sample => sample.screen.fallback is not none)
    .map(sample => sample.layouts().first().map(cuts => sample.fallback_count(cuts)))
  expect totals.count(total => total == 0) >= 20
  expect totals.count(total => total == 1) >= 20
  expect totals.count(total => (total else 0) > 1) >= 20
  expect totals.count(total => total is none) >= 20
}

fn first_three(sample: Sample) -> List<List<Int>> {
  sample.layouts_by_evenness().first_items(3).map(layout => layout.cuts)
}

test "the samples often show whether lone photos borrow a range that isn't needed" {
  all = List.filled_by(30, seed => samples(u64(seed))).flat_map(list => list)
  expect all.count(sample => first_three(sample.as_listed()) != first_three(sample)) >= 10
}
