// Photos and a screen whose rows are easy to work out by hand, or are costly in a known way.
import ../gallery { Heights, Photo, Screen }

pub fn photos_sized(sizes: [(Int, Int)]) -> List<Photo> {
  List.filled_by(sizes.size, at => Photo { name: "p{at}", width: sizes[at].0, height: sizes[at].1 })
}

pub fn squares(count: Size) -> List<Photo> { photos_sized(List.filled(count, (1, 1))) }

// Photos of ordinary shapes that nearly all differ, so that the fractions get large.
pub fn crops(count: Size) -> List<Photo> {
  photos_sized(List.filled_by(count, at => (3000 + 7919 * at % 3001, 3200 + 613 * at % 997)))
}

// A screen on which one square is 600 high, two are 300 and three are 200.
pub fn screen_600(min_height: Int, max_height: Int) -> Screen {
  Screen { width: 600, rows: Heights { min: min_height, max: max_height } }
}

// Rows of three squares are ordinary, and rows of one or two are fallback rows.
pub fn threes() -> Screen {
  Screen { ..screen_600(200, 200), fallback: Heights { min: 200, max: 600 } }
}
