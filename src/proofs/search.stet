// Why `most_even` lists the layouts in order, and skips none.
part of evenness

// Whether the queue has each layout that isn't listed just once, and they're worse than those that
// are.
spec fn Ranking.has_the_rest(self, rows: Rows, queue: [Bounded], listed: [List<Int>]) -> Bool {
  opaque

  every cuts in all_layouts(rows.photos, rows.screen) {
    @times_queued(queue, cuts) + Int(listed.has(cuts)) == 1
      and (listed.has(cuts)
        or every each in listed { is_better(rows.photos, rows.screen, each, cuts) })
  }
}

// Whether some photo's row counts in the spread, however the gallery is laid out.
spec fn has_counted_photo(rows: Rows) -> Bool {
  any photo in rows.photos { not rows.sets_lone_rows_apart or not photo.is_alone }
}

proof fn photo_is_counted(rows: Rows, cuts: [Int], end: Int, at: Int) {
  require validity.is_run(rows.photos, rows.screen, cuts, 0, end), 0 <= at < end <= rows.photos.size
  decreases cuts.size
  claim has_counted_row(rows.photos, rows.screen, cuts)
    or (rows.sets_lone_rows_apart and rows.photos[at].is_alone)

  start = cuts[cuts.size - 2]
  if at < start { photo_is_counted(rows, cuts[..cuts.size - 1], start, at) }
}

proof fn extremes_are_true(ranking: Ranking, rows: Rows, cuts: [Int]) {
  require ranking.ranks(rows)
  require every i in 1..cuts.size { is_valid_row(rows.photos, rows.screen, cuts[i - 1], cuts[i]) }
  decreases cuts.size
  claim ranking.has_rank(cuts) == has_counted_row(rows.photos, rows.screen, cuts)
  claim if ranking.has_rank(cuts) {
    ranking.has_height(ranking.top(cuts), tallest_height(rows.photos, rows.screen, cuts))
  }

  claim if ranking.has_rank(cuts) {
    ranking.has_height(ranking.bottom(cuts), shortest_height(rows.photos, rows.screen, cuts))
  }

  if cuts.size < 2 { return }
  rank_is_true(ranking, rows, cuts[cuts.size - 2], cuts[cuts.size - 1])
  rest = cuts[..cuts.size - 1]
  extremes_are_true(ranking, rows, rest)
  if ranking.has_rank(rest)
      and ranking.rank_of(cuts[cuts.size - 2], cuts[cuts.size - 1]) is some(last) {
    ranks_compare_as_heights(ranking, rows, ranking.bottom(rest), last)
  }
}

proof fn layout_is_ranked(ranking: Ranking, rows: Rows, cuts: List<Int>) {
  require ranking.ranks(rows),
    has_counted_photo(rows),
    all_layouts(rows.photos, rows.screen).has(cuts)
  claim ranking.has_rank(cuts)
  claim ranking.has_height(ranking.top(cuts), tallest_height(rows.photos, rows.screen, cuts))
  claim ranking.has_height(ranking.bottom(cuts), shortest_height(rows.photos, rows.screen, cuts))

  validity.all_layouts_is_exact(rows.photos, rows.screen, cuts)
  extremes_are_true(ranking, rows, cuts)
  prove every at in 0..rows.photos.size {
    ranking.has_rank(cuts) or (rows.sets_lone_rows_apart and rows.photos[at].is_alone)
  } by {
    photo_is_counted(rows, cuts, rows.photos.size, at)
  }
}

proof fn search_starts(ranking: Ranking, rows: Rows, group: Group, queue: [Bounded]) {
  require ranking.ranks(rows), has_counted_photo(rows), ranking.adds(rows, [], group, queue)
  require group.shortest_from == 0,
    group.shortest_to == ranking.heights.size - 1,
    group.tallest_from == 0
  claim ranking.has_the_rest(rows, queue, []) and are_the_first(rows.photos, rows.screen, [])

  prove every cuts in all_layouts(rows.photos, rows.screen) { group.has(ranking, cuts) } by {
    layout_is_ranked(ranking, rows, cuts)
  }
}

// Whether the group's layouts all have the same shortest height, so that its bound is exact.
spec fn Goal.is_exact(self) -> Bool {
  @ranking.ranks(@rows)
    and has_counted_photo(@rows)
    and @best.is_sound(@ranking, @rows)
    and @best.group.shortest_from >= @best.group.shortest_to
}

proof fn bound_is_its_spread(goal: Goal, cuts: List<Int>) {
  spec rows = goal.rows

  require goal.is_exact(), goal.layouts().has(cuts), goal.is_met_by(cuts)

  claim goal.best.spread.exact().is_same(spread_of(rows.photos, rows.screen, cuts))
  claim goal.ranking.top(cuts) == goal.best.tallest
    and goal.ranking.bottom(cuts) == goal.best.group.shortest_to

  unfold goal.is_met_by(cuts)
  unfold goal.best.is_sound(goal.ranking, rows)
  layout_is_ranked(goal.ranking, rows, cuts)
  high = goal.ranking.heights[goal.ranking.top(cuts)].exact()
  low = goal.ranking.heights[goal.ranking.bottom(cuts)].exact()
  tallest = tallest_height(rows.photos, rows.screen, cuts)
  shortest = shortest_height(rows.photos, rows.screen, cuts)
  ratio.wider_apart(high, low, tallest, shortest)
  ratio.wider_apart(tallest, shortest, high, low)
}

proof fn listed_meet_the_goal(goal: Goal, listed: [List<Int>]) {
  require goal.begins_with(listed)
  decreases listed.size
  claim every cuts in listed { goal.layouts().has(cuts) and goal.is_met_by(cuts) }

  if listed.size > 0 { listed_meet_the_goal(goal, listed[..listed.size - 1]) }
}

proof fn bound_is_their_spread(goal: Goal, layouts: [Layout]) {
  require goal.is_exact(), goal.begins_with(cuts_of_each(layouts))
  require every layout in layouts { layout.spread == goal.best.spread }
  claim every layout in layouts { layout.has_true_spread(goal.rows) }

  listed_meet_the_goal(goal, cuts_of_each(layouts))
  prove every at in 0..layouts.size { layouts[at].has_true_spread(goal.rows) } by {
    bound_is_its_spread(goal, cuts_of_each(layouts)[at])
  }
}

proof fn bound_is_at_most_its_spread(
  ranking: Ranking,
  rows: Rows,
  bounded: Bounded,
  cuts: List<Int>,
) {
  require ranking.ranks(rows),
    has_counted_photo(rows),
    all_layouts(rows.photos, rows.screen).has(cuts)
  require bounded.is_sound(ranking, rows), bounded.group.has(ranking, cuts)
  claim bounded.spread.exact().is_at_most(spread_of(rows.photos, rows.screen, cuts))

  layout_is_ranked(ranking, rows, cuts)
  tallest = tallest_height(rows.photos, rows.screen, cuts)
  shortest = shortest_height(rows.photos, rows.screen, cuts)
  high = ranking.heights[bounded.tallest].exact()
  if bounded.group.shortest_to <= bounded.tallest {
    ranks_compare_as_heights(ranking, rows, ranking.bottom(cuts), bounded.group.shortest_to)
    ratio.wider_apart(high, ranking.heights[bounded.group.shortest_to].exact(), tallest, shortest)
  } else {
    ratio.no_difference_is_least(high, tallest, shortest)
  }
}

// Whether the goal's group led the queue, and has been taken from it to leave `others`.
spec fn Goal.is_next(self, queue: [Bounded], others: [Bounded], listed: [List<Int>]) -> Bool {
  @is_exact()
    and @ranking.has_the_rest(@rows, queue, listed)
    and @ranking.adds(@rows, others, @best.group, queue)
    and @ranking.is_queue(@rows, others)
    and @best.leads(others)
}

proof fn compare_by_ranks(ranking: Ranking, rows: Rows, a: List<Int>, b: List<Int>) {
  spec photos = rows.photos
  spec screen = rows.screen

  require ranking.ranks(rows),
    has_counted_photo(rows),
    all_layouts(photos, screen).has(a),
    all_layouts(photos, screen).has(b)

  claim shortest_height(photos, screen, b).is_less(shortest_height(photos, screen, a))
    == (ranking.bottom(b) < ranking.bottom(a))
  claim if ranking.bottom(a) == ranking.bottom(b) {
    spread_of(photos, screen, a).is_less(spread_of(photos, screen, b))
      == (ranking.top(a) < ranking.top(b))
  }

  layout_is_ranked(ranking, rows, a)
  layout_is_ranked(ranking, rows, b)
  ranks_compare_as_heights(ranking, rows, ranking.bottom(a), ranking.bottom(b))
  ranks_compare_as_heights(ranking, rows, ranking.top(b), ranking.top(a))
  (high_a, low_a) = (tallest_height(photos, screen, a), shortest_height(photos, screen, a))
  (high_b, low_b) = (tallest_height(photos, screen, b), shortest_height(photos, screen, b))
  ratio.wider_apart(high_a, low_a, high_b, low_b)
  ratio.wider_apart(high_b, low_b, high_a, low_a)
}

// A layout that meets the bound comes after those that are listed, and before all that miss it.
proof fn place_in_order(
  goal: Goal,
  queue: [Bounded],
  others: [Bounded],
  listed: [List<Int>],
  met: List<Int>,
  cuts: List<Int>,
) {
  spec rows = goal.rows

  require goal.is_next(queue, others, listed),
    goal.is_met_by(met),
    goal.layouts().has(met),
    goal.layouts().has(cuts)

  claim is_better(rows.photos, rows.screen, cuts, met) == listed.has(cuts)
  claim is_better(rows.photos, rows.screen, met, cuts)
    == not (listed.has(cuts) or goal.is_met_by(cuts))

  unfold goal.ranking.adds(rows, others, goal.best.group, queue)
  if listed.has(cuts) { return }
  bound_is_its_spread(goal, met)
  compare_by_ranks(goal.ranking, rows, met, cuts)
  compare_by_ranks(goal.ranking, rows, cuts, met)
  if not goal.best.group.has(goal.ranking, cuts) {
    prove any other in others { other.group.has(goal.ranking, cuts) }
    if others.first_where(other => other.group.has(goal.ranking, cuts)) is some(other) {
      bound_is_at_most_its_spread(goal.ranking, rows, other, cuts)
    }
  }
}

proof fn order_goes_on(
  goal: Goal,
  queue: [Bounded],
  others: [Bounded],
  listed: [List<Int>],
  added: [List<Int>],
) {
  spec rows = goal.rows

  require goal.is_next(queue, others, listed),
    goal.begins_with(added),
    are_the_first(rows.photos, rows.screen, listed)
  decreases added.size

  claim are_the_first(rows.photos, rows.screen, listed + added)

  if added.last() is some(last) {
    rest = added[..added.size - 1]
    order_goes_on(goal, queue, others, listed, rest)
    prove every cuts in goal.layouts() {
      (listed + rest).has(cuts) == comes_before(rows.photos, rows.screen, cuts, last)
    } by {
      place_in_order(goal, queue, others, listed, last, cuts)
    }
  }
}

proof fn rest_is_queued(
  goal: Goal,
  queue: [Bounded],
  others: [Bounded],
  taller: Group,
  after: [Bounded],
  listed: [List<Int>],
  added: [List<Int>],
) {
  spec rows = goal.rows
  spec group = goal.best.group

  require goal.is_next(queue, others, listed), goal.begins_with(added), goal.is_all_in(added)
  require goal.ranking.adds(rows, others, taller, after)
  require taller.shortest_from == group.shortest_from,
    taller.shortest_to == group.shortest_to,
    taller.tallest_from == goal.best.tallest + 1

  claim goal.ranking.has_the_rest(rows, after, listed + added)

  listed_meet_the_goal(goal, added)
  prove every cuts in goal.layouts() {
    every met in added {
      listed.has(cuts) or goal.is_met_by(cuts) or is_better(rows.photos, rows.screen, met, cuts)
    }
  } by {
    place_in_order(goal, queue, others, listed, met, cuts)
  }
}

proof fn first_are_the_most_even(rows: Rows, listed: [List<Int>]) {
  spec all = all_layouts(rows.photos, rows.screen)

  require are_the_first(rows.photos, rows.screen, listed)
  decreases listed.size

  claim listed.all_distinct(cuts => cuts) and every cuts in listed { all.has(cuts) }
  claim listed.size <= all.size and skips_none_more_even(rows.photos, rows.screen, listed)

  unfold are_the_first(rows.photos, rows.screen, listed)
  if listed.last() is some(last) {
    rest = listed[..listed.size - 1]
    first_are_the_most_even(rows, rest)
    unfold skips_none_more_even(rows.photos, rows.screen, rest)
    pigeonhole(listed, cuts => cuts, all)
  }
}

proof fn none_is_left(ranking: Ranking, rows: Rows, queue: [Bounded], listed: [List<Int>]) {
  spec all = all_layouts(rows.photos, rows.screen)

  require queue.size == 0, ranking.has_the_rest(rows, queue, listed)

  claim all.size <= listed.size

  prove every cuts in all { all.count_of(cuts) <= 1 } by {
    validity.all_layouts_is_exact(rows.photos, rows.screen, cuts)
  }

  pigeonhole(all, cuts => cuts, listed)
}
