// A slow model of the spec, which tries every way of cutting a gallery into rows. It shares nothing
// with the program but the types of its input.
import big { Integer }
import ../gallery { Heights, Photo, Screen }

pub type Sample {
  pub readonly photos: List<Photo>,
  pub readonly screen: Screen,
  accepted: Map<(Int, Int), Ratio>,  // The start and end of each allowed row, and its height.
}

pub data Ratio { above: Integer, below: Integer }

pub fn Sample.new(photos: [Photo], screen: Screen) -> Sample {
  var sample = Sample { photos, screen, accepted: Map() }
  for start in 0..photos.size {
    for extra, height in sample.heights_from(start) {
      end = start + 1 + extra
      is_accepted = height.is_within(sample.limits(start, end))
        and not sample.splits_pair(start)
        and not sample.splits_pair(end)
        and (end == start + 1 or not photos[start..end].any(photo => photo.is_alone))
      if is_accepted { sample.accepted[(start, end)] = height }
    }
  }

  sample
}

// The heights of the rows of one photo, two photos and so on from `start`, whether valid or not.
pub fn Sample.heights_from(self, start: Int) -> List<Ratio> {
  var heights = List<Ratio>(), shape = whole(0), room = Integer.from_int(@screen.width)
  for photo in @photos[start..] {
    shape = Ratio {
      above: shape.above.mul_int(photo.height).add(shape.below.mul_int(photo.width)),
      below: shape.below.mul_int(photo.height),
    }

    heights.push(Ratio { above: room.mul(shape.below), below: shape.above })
    room = room.sub_int(@screen.gap)
  }

  heights
}

fn Sample.lone_limits(self) -> Heights? { @screen.alone else @screen.fallback }

pub fn Sample.is_lone(self, start: Int, end: Int) -> Bool {
  @lone_limits() is not none and @photos[start..end].map(photo => photo.is_alone) == [true]
}

pub fn Sample.limits(self, start: Int, end: Int) -> Heights {
  widest = if @is_lone(start, end) { @lone_limits() } else { @screen.fallback }
  widest else @screen.rows
}

// The row has to be an accepted one.
pub fn Sample.is_fallback(self, start: Int, end: Int) -> Bool {
  not @is_lone(start, end) and not @height(start, end).is_within(@screen.rows)
}

pub fn Sample.splits_pair(self, position: Int) -> Bool {
  0 < position < @photos.size and @photos[position - 1].is_paired_with_next
}

pub fn Sample.accepts(self, start: Int, end: Int) -> Bool { @accepted.has((start, end)) }

// The row has to be an accepted one.
pub fn Sample.height(self, start: Int, end: Int) -> Ratio { @accepted[(start, end)] }

// Every way to cut `from..to` into accepted rows, as a list of positions with both ends in it.
pub fn Sample.cuttings(self, from: Int, to: Int) -> List<List<Int>> {
  if from == to { return [[from]] }
  var found = List<List<Int>>()
  for last in from..to {
    if @accepts(last, to) { found.append(@cuttings(from, last).map(cuts => cuts + [to])) }
  }

  found
}

pub fn Sample.fallback_count(self, cuts: [Int]) -> Int {
  List.filled_by(cuts.size - 1, i => Int(@is_fallback(cuts[i], cuts[i + 1]))).sum()
}

// The cuttings of the whole gallery that have the fewest fallback rows.
pub fn Sample.layouts(self) -> List<List<Int>> {
  all = @cuttings(0, @photos.size)
  fewest = all.map(cuts => @fallback_count(cuts)).min()
  all.filter(cuts => @fallback_count(cuts) == fewest)
}

pub fn whole(number: Int) -> Ratio {
  Ratio { above: Integer.from_int(number), below: Integer.from_int(1) }
}

pub fn Ratio.is_less(self, other: Ratio) -> Bool {
  @above.mul(other.below).compare(other.above.mul(@below)) < 0
}

fn Ratio.is_within(self, heights: Heights) -> Bool {
  not @is_less(whole(heights.min)) and not whole(heights.max).is_less(self)
}

pub fn Ratio.equals(self, above: Integer, below: Integer) -> Bool {
  @above.mul(below) == above.mul(@below)
}

// A layout, with its shortest row's height and its spread.
pub data Measured { cuts: List<Int>, shortest: Ratio, spread: Ratio }

fn Sample.measure(self, cuts: [Int]) -> Measured {
  var heights = List<Ratio>()
  for i in 1..cuts.size {
    if not @is_lone(cuts[i - 1], cuts[i]) { heights.push(@height(cuts[i - 1], cuts[i])) }
  }

  if heights.is_empty() {
    return Measured { cuts, shortest: whole(0), spread: whole(0) }
  }

  heights.sort_with((a, b) => a.is_less(b))
  low = heights[0]
  high = heights[heights.size - 1]
  above = high.above.mul(low.below).sub(low.above.mul(high.below))
  Measured { cuts, shortest: low, spread: Ratio { above, below: high.below.mul(low.below) } }
}

// The sorts are stable, so each earlier one breaks the ties of the next.
pub fn Sample.layouts_by_evenness(self) -> List<Measured> {
  var all = @layouts().sorted().map(cuts => @measure(cuts))
  all.sort_with((a, b) => b.shortest.is_less(a.shortest))
  all.sort_with((a, b) => a.spread.is_less(b.spread))
  all
}

// This sample, or the one without its fallback range if it has no `alone` and doesn't need that
// range.
pub fn Sample.as_listed(self) -> Sample {
  without = Sample(@photos, Screen { ..@screen, fallback: none })
  if @screen.alone is none and not without.layouts().is_empty() { without } else { self }
}

// The stretches that no run of accepted rows covers, and that have no other such stretch inside.
pub fn Sample.blocked_stretches(self) -> List<(Int, Int)> {
  var spans = List<(Int, Int)>()
  for start in 0..@photos.size {
    for end in start + 1..=@photos.size {
      if not @splits_pair(start) and not @splits_pair(end) { spans.push((start, end)) }
    }
  }

  runs = spans.filter(span => not @cuttings(span.0, span.1).is_empty())
  blocked = spans.filter(span => not runs.any(run => is_inside(span, run)))
  blocked.filter(span => not blocked.any(other => other != span and is_inside(other, span)))
}

fn is_inside(inner: (Int, Int), outer: (Int, Int)) -> Bool {
  outer.0 <= inner.0 and inner.1 <= outer.1
}
