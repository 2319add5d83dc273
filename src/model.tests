// A slow model of the spec, which tries every way of cutting a gallery into rows. It shares nothing
// with the program but the types of its input.
import random
import ./gallery { Photo, Screen }

// Every sample photo's height divides this, so each has a whole width when it's scaled to it.
const common_height = 60

pub data Sample { photos: List<Photo>, screen: Screen }
pub data Ratio { above: Int, below: Int }

// Small galleries with round numbers, so that rows often tie or fall right on a limit.
pub fn samples(seed: u64) -> List<Sample> {
  var rng = random.new(seed), found = List<Sample>()
  for _ in 0..12 {
    variety = 1 + rng.below(4)
    rule_odds = 4 + rng.below(30)
    var photos = List<Photo>()
    for index in 0..1 + rng.below(10) {
      photos.push(Photo {
        name: "p{index}",
        width: 2 + rng.below(variety),
        height: 2 + rng.below(variety),
        is_alone: rng.below(2 * rule_odds) == 0,
        is_paired_with_next: rng.below(rule_odds) == 0,
      })
    }

    min_height = 50 * (1 + rng.below(5))
    max_height = min_height + 50 * rng.below(14)
    gap = [0, 0, 10, 200][rng.below(4)]
    found.push(Sample { photos, screen: Screen { width: 600, min_height, max_height, gap } })
  }

  found
}

pub fn photos_sized(sizes: [(Int, Int)]) -> List<Photo> {
  List.filled_by(sizes.size, at => Photo { name: "p{at}", width: sizes[at].0, height: sizes[at].1 })
}

pub fn squares(count: Size) -> List<Photo> { photos_sized(List.filled(count, (1, 1))) }

// A screen on which one square is 600 high, two are 300 and three are 200.
pub fn screen_600(min_height: Int, max_height: Int) -> Screen {
  Screen { width: 600, min_height, max_height }
}

pub fn Sample.height(self, start: Int, end: Int) -> Ratio {
  Ratio {
    above: (@screen.width - @screen.gap * (end - start - 1)) * common_height,
    below: @photos[start..end].sum(photo => photo.width * common_height / photo.height),
  }
}

pub fn Sample.splits_pair(self, position: Int) -> Bool {
  0 < position < @photos.size and @photos[position - 1].is_paired_with_next
}

pub fn Sample.accepts(self, start: Int, end: Int) -> Bool {
  height = @height(start, end)
  @screen.min_height * height.below <= height.above <= @screen.max_height * height.below
    and not @splits_pair(start)
    and not @splits_pair(end)
    and (end == start + 1 or not @photos[start..end].any(photo => photo.is_alone))
}

// Every way to cut `from..to` into accepted rows, as a list of positions with both ends in it.
pub fn Sample.cuttings(self, from: Int, to: Int) -> List<List<Int>> {
  var found = List<List<Int>>()
  for choice in 0..1 << (to - from - 1) {
    var cuts: List<Int> = [from]
    for position in from + 1..to {
      if (choice >> (position - from - 1)) & 1 == 1 { cuts.push(position) }
    }

    cuts.push(to)
    if every i in 1..cuts.size { @accepts(cuts[i - 1], cuts[i]) } { found.push(cuts) }
  }

  found
}

pub fn Sample.layouts(self) -> List<List<Int>> { @cuttings(0, @photos.size) }

fn Ratio.is_less(self, other: Ratio) -> Bool { @above * other.below < other.above * @below }

// A layout's row heights, from the least.
fn Sample.heights(self, cuts: [Int]) -> List<Ratio> {
  var heights = List.filled_by(cuts.size - 1, i => @height(cuts[i], cuts[i + 1]))
  heights.sort_with((a, b) => a.is_less(b))
  heights
}

pub fn Sample.spread(self, cuts: [Int]) -> Ratio {
  heights = @heights(cuts)
  low = heights[0]
  high = heights[heights.size - 1]
  Ratio { above: high.above * low.below - low.above * high.below, below: high.below * low.below }
}

// The sorts are stable, so each earlier one breaks the ties of the next.
pub fn Sample.layouts_by_evenness(self) -> List<List<Int>> {
  var all = @layouts().sorted()
  all.sort_with((a, b) => @heights(b)[0].is_less(@heights(a)[0]))
  all.sort_with((a, b) => @spread(a).is_less(@spread(b)))
  all
}

// The stretches that no run of accepted rows covers, and that have no other such stretch inside.
pub fn Sample.blocked_stretches(self) -> List<(Int, Int)> {
  var spans = List<(Int, Int)>()
  for start in 0..@photos.size {
    for end in start + 1..=@photos.size {
      if not @splits_pair(start) and not @splits_pair(end) { spans.push((start, end)) }
    }
  }

  runs = spans.filter(span => not @cuttings(span.0, span.1).is_empty())
  blocked = spans.filter(span => not runs.any(run => is_inside(span, run)))
  blocked.filter(span => not blocked.any(other => other != span and is_inside(other, span)))
}

fn is_inside(inner: (Int, Int), outer: (Int, Int)) -> Bool {
  outer.0 <= inner.0 and inner.1 <= outer.1
}
