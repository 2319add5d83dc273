// Why `layouts_at_bound` lists each layout that meets the bound just once, with earlier breaks
// first.
//
// A *path* is the cuts of the layout that's being built.
part of evenness

spec data Goal { rows: Rows, ranking: Ranking, best: Bounded }

spec fn Goal.layouts(self) -> List<List<Int>> { all_layouts(@rows.photos, @rows.screen) }

spec fn Goal.is_met_by(self, cuts: [Int]) -> Bool {
  opaque
  @best.group.has(@ranking, cuts) and @ranking.top(cuts) <= @best.tallest
}

// Whether these are the first of the layouts that meet the goal, in order.
spec fn Goal.begins_with(self, listed: [List<Int>]) -> Bool {
  opaque

  last = listed.last() else return true
  rest = listed[..listed.size - 1]
  @begins_with(rest) and @layouts().has(last) and @is_met_by(last) and every cuts in @layouts() {
    rest.has(cuts) == (@is_met_by(cuts) and breaks_earlier(cuts, last))
  }
}

spec fn Goal.is_all_in(self, listed: [List<Int>]) -> Bool {
  opaque
  every cuts in @layouts() { listed.has(cuts) == @is_met_by(cuts) }
}

// Whether the walk is past these cuts, once it has tried the next rows that end by `limit`.
spec fn is_passed(cuts: [Int], path: [Int], limit: Int) -> Bool {
  breaks_earlier(cuts, path)
    or (path.is_prefix_of(cuts) and cuts.size > path.size and cuts[path.size] <= limit)
}

spec fn Goal.is_walked_to(self, listed: [List<Int>], path: [Int], limit: Int) -> Bool {
  opaque
  every cuts in @layouts() {
    listed.has(cuts) == (@is_met_by(cuts) and is_passed(cuts, path, limit))
  }
}

// Where the last row that was tried ends.
spec fn Choice.tried_to(self, rows: Rows) -> Int {
  if @position < rows.starting_at.size and 0 < @tried <= rows.starting_at[@position].size {
    return rows.starting_at[@position][@tried - 1].end
  }

  @position
}

// Whether these are the choices that made the path, and it still may meet the goal.
spec fn Goal.is_trail(self, earlier: [Choice], choice: Choice, path: [Int]) -> Bool {
  opaque

  decreases earlier.size

  if path.size != earlier.size + 1 or path[earlier.size] != choice.position { return false }
  if choice.needs != @best.group.needs_left(@ranking, path) { return false }
  previous = earlier.last() else return choice.position == 0
  (if @ranking.has_rank(path) {
    @best.group.shortest_from <= @ranking.bottom(path) and @ranking.top(path) <= @best.tallest
  })
    and (choice.position != @rows.photos.size or choice.needs == 0)
    and previous.tried_to(@rows) == choice.position
    and @is_trail(earlier[..earlier.size - 1], previous, path[..earlier.size])
}

proof fn walk_starts(goal: Goal, choice: Choice) {
  require choice.position == 0 and choice.needs == needs_both
  claim goal.is_trail([], choice, [0]) and goal.is_walked_to([], [0], 0) and goal.begins_with([])

  prove every cuts in goal.layouts() { not is_passed(cuts, [0], 0) } by {
    validity.all_layouts_is_exact(goal.rows.photos, goal.rows.screen, cuts)
  }
}

// A layout that begins with the path either is the path, or goes on with a valid row.
proof fn layout_goes_on(goal: Goal, cuts: List<Int>, path: [Int]) {
  require goal.layouts().has(cuts), path.size > 0
  claim if path.is_prefix_of(cuts) {
    if path[path.size - 1] == goal.rows.photos.size {
      cuts == path
    } else {
      cuts.size > path.size
        and is_valid_row(goal.rows.photos, goal.rows.screen, path[path.size - 1], cuts[path.size])
    }
  }

  claim cuts.size > 0 and cuts[0] == 0

  validity.all_layouts_is_exact(goal.rows.photos, goal.rows.screen, cuts)
}

proof fn walk_goes_back(
  goal: Goal,
  earlier: [Choice],
  choice: Choice,
  path: List<Int>,
  before: [List<Int>],
  after: [List<Int>],
) {
  spec rows = goal.rows

  require goal.is_trail(earlier, choice, path), goal.begins_with(before)
  require goal.is_walked_to(before, path, choice.tried_to(rows))
  require validity.is_run(rows.photos, rows.screen, path, 0, choice.position)
  require if choice.position < rows.photos.size {
    after == before and choice.tried == rows.starting_at[choice.position].size
  } else {
    after == before + [path] and choice.position == rows.photos.size > 0
  }

  claim goal.begins_with(after)
  claim if earlier.last() is some(previous) {
    goal.is_trail(earlier[..earlier.size - 1], previous, path[..path.size - 1])
      and goal.is_walked_to(after, path[..path.size - 1], previous.tried_to(rows))
  } else {
    goal.is_all_in(after)
  }

  if choice.position == rows.photos.size {
    validity.all_layouts_is_exact(rows.photos, rows.screen, path)
    prove every cuts in goal.layouts() {
      before.has(cuts) == (goal.is_met_by(cuts) and breaks_earlier(cuts, path))
    } by {
      layout_goes_on(goal, cuts, path)
    }
  }

  prove every cuts in goal.layouts() {
    after.has(cuts)
      == (goal.is_met_by(cuts) and is_passed(cuts, path[..path.size - 1], choice.position))
  } by {
    layout_goes_on(goal, cuts, path)
  }

  prove every cuts in goal.layouts() { cuts.size > 0 and cuts[0] == 0 } by {
    layout_goes_on(goal, cuts, path)
  }
}

// Whether the ceilings let the walk take this row.
spec fn Goal.may_take(self, ceilings: [[Rank?; 4]], row: RankedRow, needs: Int) -> Bool {
  (if row.rank is some(rank) { @best.group.shortest_from <= rank <= @best.tallest })
    and is_at_most(ceilings, row.end, @best.group.needs_after_rank(needs, row.rank), @best.tallest)
}

proof fn walk_tries_a_row(
  goal: Goal,
  ceilings: [[Rank?; 4]],
  earlier: [Choice],
  before: Choice,
  after: Choice,
  row: RankedRow,
  path: [Int],
  listed: [List<Int>],
) {
  spec rows = goal.rows

  require goal.ranking.ranks(rows), goal.ranking.has_ceilings(goal.best.group, ceilings)
  require goal.is_trail(earlier, before, path),
    goal.is_walked_to(listed, path, before.tried_to(rows))
  require before.position < rows.photos.size
    and before.tried < rows.starting_at[before.position].size
  require goal.ranking.starting_at.get(before.position) is some(list)
    and list.get(before.tried) == row
  require after.position == before.position,
    after.needs == before.needs,
    after.tried == before.tried + 1

  claim row.end == after.tried_to(rows)
    and row.rank == goal.ranking.rank_of(after.position, row.end)
  claim goal.is_trail(earlier, after, path)
  claim goal.is_walked_to(listed, path + [Int(row.end)], row.end)
  claim goal.may_take(ceilings, row, after.needs) or goal.is_walked_to(listed, path, row.end)

  rank_is_stored(goal.ranking, rows, before.position, before.tried)
  longer = path + [Int(row.end)]

  prove every cuts in goal.layouts() {
    is_passed(cuts, longer, row.end) == is_passed(cuts, path, before.tried_to(rows))
  } by {
    layout_goes_on(goal, cuts, path)
    layout_goes_on(goal, cuts, longer)
  }

  if goal.may_take(ceilings, row, after.needs) { return }
  prove every cuts in goal.layouts() {
    if goal.is_met_by(cuts) {
      is_passed(cuts, path, row.end) == is_passed(cuts, path, before.tried_to(rows))
    }
  } by {
    if longer.is_prefix_of(cuts) { needed_row_is_taken(goal, ceilings, cuts, path, row) }
  }
}

proof fn needed_row_is_taken(
  goal: Goal,
  ceilings: [[Rank?; 4]],
  cuts: List<Int>,
  path: [Int],
  row: RankedRow,
) {
  require goal.ranking.ranks(goal.rows), goal.ranking.has_ceilings(goal.best.group, ceilings)
  require goal.layouts().has(cuts), goal.is_met_by(cuts), (path + [Int(row.end)]).is_prefix_of(cuts)
  require path.size > 0 and row.rank == goal.ranking.rank_of(path[path.size - 1], row.end)
  claim goal.may_take(ceilings, row, goal.best.group.needs_left(goal.ranking, path))

  validity.all_layouts_is_exact(goal.rows.photos, goal.rows.screen, cuts)
  ceilings_admit(goal.ranking, goal.rows, goal.best.group, ceilings, cuts, path.size + 1)
}
