// Questions about all of a screen's valid layouts at once, answered without listing them.
import big { Nat }
import ./rows { Rows }

pub fn count(rows: Rows) -> Nat {
  // The number of ways to lay out the photos from each position on.
  var ways = List.filled(rows.photos.size + 1, Nat.from_u64(1))
  for start in reverse 0..rows.photos.size {
    var total = Nat.zero()
    for row in rows.starting_at[start] { total = total.add(ways[row.end]) }
    ways[start] = total
  }

  ways[0]
}
