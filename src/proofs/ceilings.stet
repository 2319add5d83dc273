// Why a group's ceilings never rule out one of its layouts.
part of evenness

// Whether any row between these cuts has a rank.
spec fn Ranking.has_rank(self, cuts: [Int]) -> Bool {
  cuts.size >= 2
    and (@rank_of(cuts[cuts.size - 2], cuts[cuts.size - 1]) is not none
      or @has_rank(cuts[..cuts.size - 1]))
}

// The rank of the tallest row between these cuts.
spec fn Ranking.top(self, cuts: [Int]) -> Int {
  if cuts.size < 2 { return 0 }
  rest = cuts[..cuts.size - 1]
  last = @rank_of(cuts[cuts.size - 2], cuts[cuts.size - 1]) else return @top(rest)
  if @has_rank(rest) { max(last, @top(rest)) } else { last }
}

// The rank of the shortest.
spec fn Ranking.bottom(self, cuts: [Int]) -> Int {
  claim result <= @top(cuts)

  if cuts.size < 2 { return 0 }
  rest = cuts[..cuts.size - 1]
  last = @rank_of(cuts[cuts.size - 2], cuts[cuts.size - 1]) else return @bottom(rest)
  if @has_rank(rest) { min(last, @bottom(rest)) } else { last }
}

spec fn Group.has(self, ranking: Ranking, cuts: [Int]) -> Bool {
  ranking.has_rank(cuts)
    and @shortest_from <= ranking.bottom(cuts) <= @shortest_to
    and @tallest_from <= ranking.top(cuts)
}

// What a layout that begins with these cuts still needs.
spec fn Group.needs_left(self, ranking: Ranking, cuts: [Int]) -> Int {
  if not ranking.has_rank(cuts) { return needs_both }
  Int(ranking.bottom(cuts) > @shortest_to) + 2 * Int(ranking.top(cuts) < @tallest_from)
}

spec fn Group.needs_after_rank(self, needs: Int, row_rank: Int?) -> Int {
  opaque

  claim if 0 <= needs <= 3 { 0 <= result <= 3 }

  rank = row_rank else return needs
  Int((needs == 1 or needs == 3) and rank > @shortest_to)
    + 2 * Int(needs >= 2 and rank < @tallest_from)
}

spec fn ceiling_at(ceilings: [[Rank?; 4]], position: Int, needs: Int) -> Int? {
  if 0 <= position < ceilings.size and 0 <= needs < 4 { ceilings[position][needs] } else { none }
}

spec fn is_at_most(ceilings: [[Rank?; 4]], position: Int, needs: Int, rank: Int) -> Bool {
  ceiling_at(ceilings, position, needs) is some(ceiling) and ceiling <= rank
}

// Whether the ceiling at `start` is no higher than it would be with this row next.
spec fn Group.allows_for(
  self,
  ceilings: [[Rank?; 4]],
  start: Int,
  row: RankedRow,
  needs: Int,
) -> Bool {
  rest = ceiling_at(ceilings, row.end, @needs_after_rank(needs, row.rank)) else return true
  rank = row.rank else return is_at_most(ceilings, start, needs, rest)
  rank < @shortest_from or is_at_most(ceilings, start, needs, max(rank, rest))
}

spec fn ends_with_no_needs(ceilings: [[Rank?; 4]]) -> Bool {
  ceiling_at(ceilings, ceilings.size - 1, 0) == 0
    and every needs in 1..4 { ceiling_at(ceilings, ceilings.size - 1, needs) is none }
}

// Whether each ceiling is high enough for a tall row, if one is still needed.
spec fn Group.leaves_room(self, ceilings: [[Rank?; 4]]) -> Bool {
  every position in 0..ceilings.size {
    every needs in needs_tall_row..4 {
      if ceilings[position][needs] is some(ceiling) { @tallest_from <= ceiling }
    }
  }
}

spec fn differ_only_at(a: [[Rank?; 4]], b: [[Rank?; 4]], position: Int) -> Bool {
  a.size == b.size
    and every other in 0..a.size { other == position or identical(a[other], b[other]) }
}

spec fn Ranking.has_ceilings(self, group: Group, ceilings: [[Rank?; 4]]) -> Bool {
  opaque

  ceilings.size == @starting_at.size + 1
    and ends_with_no_needs(ceilings)
    and group.leaves_room(ceilings)
    and every start in 0..@starting_at.size {
      every row in @starting_at[start] {
        every needs in 0..4 { group.allows_for(ceilings, start, row, needs) }
      }
    }
}

// Whether none of the group's layouts has a lower tallest row, and the spread follows from that.
spec fn Bounded.is_sound(self, ranking: Ranking, rows: Rows) -> Bool {
  opaque

  shortest = min(@group.shortest_to, @tallest)
  0 <= shortest <= @tallest < ranking.heights.size
    and @group.tallest_from <= @tallest
    and @spread.exact()
      == ranking.heights[@tallest].exact().minus(ranking.heights[shortest].exact())
    and every cuts in all_layouts(rows.photos, rows.screen) {
      if @group.has(ranking, cuts) { @tallest <= ranking.top(cuts) }
    }
}

spec fn Ranking.goes_forward(self) -> Bool {
  every start in 0..@starting_at.size {
    every row in @starting_at[start] { start < row.end }
  }
}

// The ceilings allow for a layout of the group after each number of its cuts.
proof fn ceilings_admit(
  ranking: Ranking,
  rows: Rows,
  group: Group,
  ceilings: [[Rank?; 4]],
  cuts: [Int],
  count: Int,
) {
  require ranking.ranks(rows), ranking.has_ceilings(group, ceilings)
  require is_layout(rows.photos, rows.screen, cuts),
    group.has(ranking, cuts),
    1 <= count <= cuts.size
  decreases cuts.size - count
  claim is_at_most(
    ceilings,
    cuts[count - 1],
    group.needs_left(ranking, cuts[..count]),
    ranking.top(cuts),
  )
  claim if ranking.has_rank(cuts[..count]) {
    ranking.bottom(cuts) <= ranking.bottom(cuts[..count])
      and ranking.top(cuts[..count]) <= ranking.top(cuts)
  }

  row = min(count, cuts.size - 1)
  index = index_of(rows, cuts[row - 1], cuts[row])
  if count == cuts.size {
    extremes_are_true(ranking, rows, cuts)
  } else {
    ceilings_admit(ranking, rows, group, ceilings, cuts, count + 1)
    needs = group.needs_left(ranking, cuts[..count])
    ranked = ranking.starting_at[cuts[count - 1]][index]
    prove group.allows_for(ceilings, cuts[count - 1], ranked, needs)
  }
}
