// Sorts the rows' heights once, so that the search can compare small numbers and not fractions.
part of evenness

// A height's index in `Ranking.heights`. Ranks compare just as their heights do, and much faster.
type Rank = Int

type RankedRow { end: Size, rank: Rank? }  // A row that's set apart has no rank.

type Ranking {
  heights: List<Fraction>,             // The rows' distinct heights, from the least.
  starting_at: List<List<RankedRow>>,  // These match `Rows.starting_at`, item for item.
}

// Where a row is in `Rows.starting_at`, and its height to 64 binary places.
type Entry { start: Size, index: Size, rough_height: Integer }

fn Ranking.new(rows: Rows) -> Ranking {
  claim result.ranks(rows)

  entries = sorted_entries(rows)
  var heights = List<Fraction>()
  var starting_at =
    rows.starting_at.map(list => list.map(row => RankedRow { end: row.end, rank: none }))
  for at, entry in entries {
    invariant has_same_rows(starting_at, rows) and is_rising(heights)
    invariant ranks_none_set_apart(starting_at, rows)
    invariant at == 0 or heights[heights.size - 1].exact().is_same(entries[at - 1].height(rows))
    invariant every i in 0..at {
      has_true_rank(heights, starting_at, rows, entries[i].start, entries[i].index)
    }

    if at == 0 or is_shorter(rows, entries[at - 1], entry) {
      heights.push(rows.starting_at[entry.start][entry.index].height)
    }

    starting_at[entry.start][entry.index].rank = heights.size - 1
  }

  Ranking { heights, starting_at }
}

// Returns an entry for each row that isn't set apart, from the shortest.
fn sorted_entries(rows: Rows) -> List<Entry> {
  claim every entry in result { entry.is_of(rows) }
  claim every start, list in rows.starting_at {
    every index in 0..list.size {
      is_set_apart_at(rows, start, index) or has_entry(result, start, index)
    }
  }

  claim every i in 1..result.size {
    result[i - 1].height(rows).is_at_most(result[i].height(rows))
  }

  var entries = List<Entry>()
  for start, list in rows.starting_at {
    invariant every entry in entries { entry.is_of(rows) }
    invariant every done in 0..start {
      every index in 0..rows.starting_at[done].size {
        is_set_apart_at(rows, done, index) or has_entry(entries, done, index)
      }
    }

    for index, row in list {
      invariant every entry in entries { entry.is_of(rows) }
      invariant every done in 0..start {
        every i in 0..rows.starting_at[done].size {
          is_set_apart_at(rows, done, i) or has_entry(entries, done, i)
        }
      }

      invariant every i in 0..index {
        is_set_apart_at(rows, start, i) or has_entry(entries, start, i)
      }

      if rows.is_set_apart(row) { continue }
      entries.push(Entry { start, index, rough_height: row.height.fixed_point(64) })
    }
  }

  prove is_strict_weak_order(entries, (a, b) => is_shorter(rows, a, b))
  entries.sort_with((a, b) => is_shorter(rows, a, b))
  entries
}

// Comparing long rows' fractions is slow. Rounding down never reverses an order, so they're only
// needed when the rough heights tie.
fn is_shorter(rows: Rows, a: Entry, b: Entry) -> Bool {
  claim if a.is_of(rows) and b.is_of(rows) { result == a.height(rows).is_less(b.height(rows)) }

  order = a.rough_height.compare(b.rough_height)
  if order != 0 { return order < 0 }
  rows.starting_at[a.start][a.index].height.compare(rows.starting_at[b.start][b.index].height) < 0
}
