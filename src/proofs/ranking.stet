// Why ranks can stand in for heights.
part of evenness

spec fn height_at(rows: Rows, start: Int, index: Int) -> Ratio {
  list = rows.starting_at.get(start) else return Ratio { above: 0, below: 1 }
  row = list.get(index) else return Ratio { above: 0, below: 1 }
  row.height.exact()
}

spec fn is_set_apart_at(rows: Rows, start: Int, index: Int) -> Bool {
  list = rows.starting_at.get(start) else return false
  row = list.get(index) else return false
  is_set_apart(rows.photos, rows.screen, start, row.end)
}

spec fn Entry.height(self, rows: Rows) -> Ratio { height_at(rows, @start, @index) }

spec fn Entry.is_of(self, rows: Rows) -> Bool {
  @start < rows.starting_at.size
    and @index < rows.starting_at[@start].size
    and not is_set_apart_at(rows, @start, @index)
    and @height(rows).has_floor(big.power(2, 64), @rough_height.value())
}

spec fn has_entry(entries: [Entry], start: Int, index: Int) -> Bool {
  any entry in entries { entry.start == start and entry.index == index }
}

spec fn is_rising(heights: [Fraction]) -> Bool {
  every j in 0..heights.size {
    every i in 0..j { heights[i].exact().is_less(heights[j].exact()) }
  }
}

spec fn has_same_rows(ranked: [List<RankedRow>], rows: Rows) -> Bool {
  ranked.size == rows.starting_at.size and every start in 0..ranked.size {
    ranked[start].size == rows.starting_at[start].size and every i in 0..ranked[start].size {
      ranked[start][i].end == rows.starting_at[start][i].end
    }
  }
}

spec fn has_true_rank(
  heights: [Fraction],
  ranked: [List<RankedRow>],
  rows: Rows,
  start: Int,
  index: Int,
) -> Bool {
  0 <= start < ranked.size
    and 0 <= index < ranked[start].size
    and ranked[start][index].rank is some(rank)
    and 0 <= rank < heights.size
    and heights[rank].exact().is_same(height_at(rows, start, index))
}

spec fn ranks_none_set_apart(ranked: [List<RankedRow>], rows: Rows) -> Bool {
  every start in 0..ranked.size {
    every index in 0..ranked[start].size {
      if is_set_apart_at(rows, start, index) { ranked[start][index].rank is none }
    }
  }
}

// Whether this has each of the rows, with the rank of its height unless it's set apart.
spec fn Ranking.ranks(self, rows: Rows) -> Bool {
  opaque

  has_same_rows(@starting_at, rows)
    and is_rising(@heights)
    and ranks_none_set_apart(@starting_at, rows)
    and every start, list in rows.starting_at {
      every index in 0..list.size {
        is_set_apart_at(rows, start, index)
          or has_true_rank(@heights, @starting_at, rows, start, index)
      }
    }
}

// The rank of the row `start..end`.
spec fn Ranking.rank_of(self, start: Int, end: Int) -> Int? {
  opaque

  list = @starting_at.get(start) else return none
  index = list.find_where(row => row.end == end) else return none
  list[index].rank
}

proof fn rank_is_stored(ranking: Ranking, rows: Rows, start: Int, index: Int) {
  require ranking.ranks(rows),
    0 <= start < rows.photos.size,
    0 <= index < rows.starting_at[start].size
  claim start < ranking.starting_at.size
    and index < ranking.starting_at[start].size
    and (ranking.starting_at[start][index].rank else 0) >= 0
    and ranking.starting_at[start][index].end == rows.starting_at[start][index].end
    and ranking.starting_at[start][index].rank
      == ranking.rank_of(start, rows.starting_at[start][index].end)
}

// Where the valid row `start..end` is in its list.
spec fn index_of(rows: Rows, start: Int, end: Int) -> Int {
  opaque

  claim if is_valid_row(rows.photos, rows.screen, start, end) {
    0 <= result < rows.starting_at[start].size and rows.starting_at[start][result].end == end
  }

  list = rows.starting_at.get(start) else return 0
  list.find_where(row => row.end == end) else 0
}

spec fn Ranking.has_height(self, rank: Int, height: Ratio) -> Bool {
  0 <= rank < @heights.size and @heights[rank].exact().is_same(height)
}

proof fn rank_is_true(ranking: Ranking, rows: Rows, start: Int, end: Int) {
  require ranking.ranks(rows), is_valid_row(rows.photos, rows.screen, start, end)
  claim (ranking.rank_of(start, end) is none) == is_set_apart(rows.photos, rows.screen, start, end)
  claim if ranking.rank_of(start, end) is some(rank) {
    ranking.has_height(rank, row_height(rows.photos, rows.screen, start, end))
  }

  index = index_of(rows, start, end)
  rank_is_stored(ranking, rows, start, index)
  true_height_is_exact(rows.starting_at[start][index], rows.photos, rows.screen)
}

proof fn ranks_compare_as_heights(ranking: Ranking, rows: Rows, a: Int, b: Int) {
  require ranking.ranks(rows), 0 <= a < ranking.heights.size, 0 <= b < ranking.heights.size
  claim ranking.heights[a].exact().is_at_most(ranking.heights[b].exact()) == (a <= b)
}
