// A slow model of the spec, which tries every way of cutting a gallery into rows. It shares nothing
// with the program but the types of its input.
import big { Integer }
import random { Rng }
import ./gallery { Heights, Photo, Screen }

pub type Sample {
  pub readonly photos: List<Photo>,
  pub readonly screen: Screen,
  accepted: Map<(Int, Int), Ratio>,  // The start and end of each allowed row, and its height.
}

pub data Ratio { above: Integer, below: Integer }

pub fn samples(seed: u64) -> List<Sample> {
  var rng = random.new(seed), found = List<Sample>()
  for _ in 0..12 { found.push(round_sample(edit rng)) }
  for _ in 0..4 { found.push(varied_sample(edit rng)) }
  for _ in 0..12 {
    found.push(with_drawn_options(round_sample(edit rng), edit rng))
  }

  for _ in 0..4 {
    found.push(with_drawn_options(varied_sample(edit rng), edit rng))
  }

  for _ in 0..6 { found.push(borrowing_sample(edit rng)) }
  found
}

// A small gallery with a lone photo, on a screen that has `fallback` and no `alone`.
fn borrowing_sample(edit rng: Rng) -> Sample {
  sample = round_sample(edit rng)
  var photos = copy sample.photos
  photos[rng.below(photos.size)].is_alone = true
  rows = sample.screen.rows
  fallback = Heights { min: rows.min / rng.between(1, 3), max: rows.max * rng.between(1, 6) }
  Sample(photos, Screen { ..sample.screen, fallback })
}

// The same gallery with more lone photos, on a screen that may have `alone` and `fallback`.
fn with_drawn_options(sample: Sample, edit rng: Rng) -> Sample {
  var photos = copy sample.photos
  odds = [1, 3, 6, 12, 30][rng.below(5)]
  for edit photo in photos {
    if rng.below(odds) == 0 { photo.is_alone = true }
  }

  screen = with_options(sample.screen, edit rng)
  Sample(photos.first_items(Sample(photos, screen).affordable_size()), screen)
}

// Its new limits are simple parts of the screen's width and its rows, so that rows often fall right
// on one.
pub fn with_options(screen: Screen, edit rng: Rng) -> Screen {
  var changed = screen
  if rng.chance(0.7) {
    low = screen.width / [1, 2, 3, 6, 12][rng.below(5)]
    high = [screen.width, screen.width.saturating_mul(2), Int.max_value(), low][rng.below(4)]
    changed.alone = Heights { min: low, max: high }
  }

  if rng.chance(0.7) {
    low = if rng.chance(0.2) { 1 } else { max(screen.rows.min / rng.between(1, 3), 1) }
    changed.fallback = Heights { min: low, max: screen.rows.max.saturating_mul(rng.between(1, 6)) }
  }

  changed
}

// A small gallery with round numbers, so that rows often tie or fall right on a limit.
fn round_sample(edit rng: Rng) -> Sample {
  variety = 1 + rng.below(4)
  rule_odds = 4 + rng.below(30)
  var photos = List<Photo>()
  for index in 0..1 + rng.below(10) {
    photos.push(Photo {
      name: "p{index}",
      width: 2 + rng.below(variety),
      height: 2 + rng.below(variety),
      is_alone: rng.below(2 * rule_odds) == 0,
      is_paired_with_next: rng.below(rule_odds) == 0,
    })
  }

  min_height = 50 * (1 + rng.below(5))
  max_height = min_height + 50 * rng.below(14)
  gap = [0, 0, 10, 200][rng.below(4)]
  Sample(photos, Screen { width: 600, rows: Heights { min: min_height, max: max_height }, gap })
}

// Up to 30 photos of any size, on a screen of any width.
pub fn varied_sample(edit rng: Rng) -> Sample {
  photos = varied_photos(edit rng, 30)
  screen = varied_screen(edit rng)
  Sample(photos.first_items(Sample(photos, screen).affordable_size()), screen)
}

// How many of the photos can be kept before there are too many runs of rows to try them all.
fn Sample.affordable_size(self) -> Int {
  var runs_ending_at: List<Int> = [0]
  for end in 1..=@photos.size {
    runs = List.filled_by(end, start => Int(@accepts(start, end)) * (1 + runs_ending_at[start]))
    runs_ending_at.push(runs.sum())
    if runs_ending_at.sum() > 2000 { return end - 1 }
  }

  @photos.size
}

// Rows of `near_squares` have heights that differ only after 64 binary places.
type Shapes = small | cameras | crops | near_squares

const camera_sizes = [(6000, 4000), (4000, 6000), (4032, 3024), (3000, 3000), (9000, 3000), (3, 2)]

pub fn varied_photos(edit rng: Rng, max_count: Int) -> List<Photo> {
  shapes = Shapes.all[rng.below(Shapes.all.size)]
  rule_odds = rng.between(2, 30)
  var photos = List<Photo>()
  for index in 0..rng.between(1, max_count) {
    (width, height) = match shapes {
      :small => (rng.between(1, 4), rng.between(1, 4))
      :cameras => camera_sizes[rng.below(camera_sizes.size)]
      :crops => (rng.between(2000, 7000), rng.between(2000, 7000))
      :near_squares => {
        side = Int.max_value() - rng.below(4)
        (side, side - rng.below(2))
      }
    }

    photos.push(Photo {
      name: "p{index}",
      width,
      height,
      is_alone: rng.below(3 * rule_odds) == 0,
      is_paired_with_next: rng.below(rule_odds) == 0,
    })
  }

  photos
}

// Its limits are the heights of rows of a few squares, so that there's often a layout.
pub fn varied_screen(edit rng: Rng) -> Screen {
  widths = [390, 1200, 3840, rng.between(12, 5000), Int.max_value()]
  width = widths[rng.below(widths.size)]
  gaps = [0, 0, 0, 1, 8, rng.below(40), width / 3]
  fewest = [1, 1, 2, 3, 5][rng.below(5)]
  most = fewest + rng.between(1, 5)
  gap = gaps[rng.below(gaps.size)]
  Screen { width, rows: Heights { min: width / most, max: width / fewest }, gap }
}

pub fn photos_sized(sizes: [(Int, Int)]) -> List<Photo> {
  List.filled_by(sizes.size, at => Photo { name: "p{at}", width: sizes[at].0, height: sizes[at].1 })
}

pub fn squares(count: Size) -> List<Photo> { photos_sized(List.filled(count, (1, 1))) }

// Photos of ordinary shapes that nearly all differ, so that the fractions get large.
pub fn crops(count: Size) -> List<Photo> {
  photos_sized(List.filled_by(count, at => (3000 + 7919 * at % 3001, 3200 + 613 * at % 997)))
}

// A screen on which one square is 600 high, two are 300 and three are 200.
pub fn screen_600(min_height: Int, max_height: Int) -> Screen {
  Screen { width: 600, rows: Heights { min: min_height, max: max_height } }
}

pub fn Sample.new(photos: [Photo], screen: Screen) -> Sample {
  var sample = Sample { photos, screen, accepted: Map() }
  for start in 0..photos.size {
    for extra, height in sample.heights_from(start) {
      end = start + 1 + extra
      is_accepted = height.is_within(sample.limits(start, end))
        and not sample.splits_pair(start)
        and not sample.splits_pair(end)
        and (end == start + 1 or not photos[start..end].any(photo => photo.is_alone))
      if is_accepted { sample.accepted[(start, end)] = height }
    }
  }

  sample
}

// The heights of the rows of one photo, two photos and so on from `start`, whether valid or not.
pub fn Sample.heights_from(self, start: Int) -> List<Ratio> {
  var heights = List<Ratio>(), shape = whole(0), room = Integer.from_int(@screen.width)
  for photo in @photos[start..] {
    shape = Ratio {
      above: shape.above.mul_int(photo.height).add(shape.below.mul_int(photo.width)),
      below: shape.below.mul_int(photo.height),
    }

    heights.push(Ratio { above: room.mul(shape.below), below: shape.above })
    room = room.sub_int(@screen.gap)
  }

  heights
}

fn Sample.lone_limits(self) -> Heights? { @screen.alone else @screen.fallback }

pub fn Sample.is_lone(self, start: Int, end: Int) -> Bool {
  @lone_limits() is not none and @photos[start..end].map(photo => photo.is_alone) == [true]
}

pub fn Sample.limits(self, start: Int, end: Int) -> Heights {
  widest = if @is_lone(start, end) { @lone_limits() } else { @screen.fallback }
  widest else @screen.rows
}

// The row has to be an accepted one.
pub fn Sample.is_fallback(self, start: Int, end: Int) -> Bool {
  not @is_lone(start, end) and not @height(start, end).is_within(@screen.rows)
}

pub fn Sample.splits_pair(self, position: Int) -> Bool {
  0 < position < @photos.size and @photos[position - 1].is_paired_with_next
}

pub fn Sample.accepts(self, start: Int, end: Int) -> Bool { @accepted.has((start, end)) }

// The row has to be an accepted one.
pub fn Sample.height(self, start: Int, end: Int) -> Ratio { @accepted[(start, end)] }

// Every way to cut `from..to` into accepted rows, as a list of positions with both ends in it.
pub fn Sample.cuttings(self, from: Int, to: Int) -> List<List<Int>> {
  if from == to { return [[from]] }
  var found = List<List<Int>>()
  for last in from..to {
    if @accepts(last, to) { found.append(@cuttings(from, last).map(cuts => cuts + [to])) }
  }

  found
}

pub fn Sample.fallback_count(self, cuts: [Int]) -> Int {
  List.filled_by(cuts.size - 1, i => Int(@is_fallback(cuts[i], cuts[i + 1]))).sum()
}

// The cuttings of the whole gallery that have the fewest fallback rows.
pub fn Sample.layouts(self) -> List<List<Int>> {
  all = @cuttings(0, @photos.size)
  fewest = all.map(cuts => @fallback_count(cuts)).min()
  all.filter(cuts => @fallback_count(cuts) == fewest)
}

pub fn whole(number: Int) -> Ratio {
  Ratio { above: Integer.from_int(number), below: Integer.from_int(1) }
}

pub fn Ratio.is_less(self, other: Ratio) -> Bool {
  @above.mul(other.below).compare(other.above.mul(@below)) < 0
}

fn Ratio.is_within(self, heights: Heights) -> Bool {
  not @is_less(whole(heights.min)) and not whole(heights.max).is_less(self)
}

pub fn Ratio.equals(self, above: Integer, below: Integer) -> Bool {
  @above.mul(below) == above.mul(@below)
}

// A layout, with its shortest row's height and its spread.
pub data Measured { cuts: List<Int>, shortest: Ratio, spread: Ratio }

fn Sample.measure(self, cuts: [Int]) -> Measured {
  var heights = List<Ratio>()
  for i in 1..cuts.size {
    if not @is_lone(cuts[i - 1], cuts[i]) { heights.push(@height(cuts[i - 1], cuts[i])) }
  }

  if heights.is_empty() {
    return Measured { cuts, shortest: whole(0), spread: whole(0) }
  }

  heights.sort_with((a, b) => a.is_less(b))
  low = heights[0]
  high = heights[heights.size - 1]
  above = high.above.mul(low.below).sub(low.above.mul(high.below))
  Measured { cuts, shortest: low, spread: Ratio { above, below: high.below.mul(low.below) } }
}

// The sorts are stable, so each earlier one breaks the ties of the next.
pub fn Sample.layouts_by_evenness(self) -> List<Measured> {
  var all = @layouts().sorted().map(cuts => @measure(cuts))
  all.sort_with((a, b) => b.shortest.is_less(a.shortest))
  all.sort_with((a, b) => a.spread.is_less(b.spread))
  all
}

// This sample, or the one without its fallback range if it has no `alone` and doesn't need that
// range.
pub fn Sample.as_listed(self) -> Sample {
  without = Sample(@photos, Screen { ..@screen, fallback: none })
  if @screen.alone is none and not without.layouts().is_empty() { without } else { self }
}

// The stretches that no run of accepted rows covers, and that have no other such stretch inside.
pub fn Sample.blocked_stretches(self) -> List<(Int, Int)> {
  var spans = List<(Int, Int)>()
  for start in 0..@photos.size {
    for end in start + 1..=@photos.size {
      if not @splits_pair(start) and not @splits_pair(end) { spans.push((start, end)) }
    }
  }

  runs = spans.filter(span => not @cuttings(span.0, span.1).is_empty())
  blocked = spans.filter(span => not runs.any(run => is_inside(span, run)))
  blocked.filter(span => not blocked.any(other => other != span and is_inside(other, span)))
}

fn is_inside(inner: (Int, Int), outer: (Int, Int)) -> Bool {
  outer.0 <= inner.0 and inner.1 <= outer.1
}
