// Finds the most even layouts, out of far too many to look at one by one.
//
// A layout's *spread* is its tallest row's height minus its shortest row's, leaving out any
// that are set apart.
//
// The search is a branch and bound. It keeps the layouts that it hasn't listed in disjoint groups,
// each with a lower bound on their spreads, and always takes the group whose bound is least. If
// that group's layouts may differ in their shortest height, it's halved. Otherwise the bound is
// exact, so the layouts that meet it are the next most even.
import big { Integer }
import ./fraction { Fraction }
import ./measuring { Row, true_height_is_exact }
import ./ratio { Ratio }
import ./rows { Rows }
import ./validity {
  all_layouts, are_the_first, breaks_earlier, comes_before, has_counted_row, is_better, is_layout,
  is_set_apart, is_valid_row, row_height, shortest_height, skips_none_more_even, spread_of,
  tallest_height,
}

part proofs/backtracking, proofs/ceilings, proofs/lone, proofs/ranking, proofs/search

pub data Layout { rows: List<Row>, spread: Fraction }

// Whether these are valid rows that follow one another from the gallery's start to `end`.
pub spec fn lays_out(chosen: [Row], rows: Rows, end: Int) -> Bool {
  decreases chosen.size

  last = chosen.last() else return end == 0
  last.end == end
    and is_valid_row(rows.photos, rows.screen, last.start, last.end)
    and last.has_true_height(rows.photos, rows.screen)
    and lays_out(chosen[..chosen.size - 1], rows, last.start)
}

// The positions at which these rows are cut, with both ends.
pub spec fn cuts_of(chosen: [Row]) -> List<Int> {
  claim result.size == chosen.size + 1

  last = chosen.last() else return [0]
  cuts_of(chosen[..chosen.size - 1]) + [Int(last.end)]
}

pub spec fn cuts_of_each(layouts: [Layout]) -> List<List<Int>> {
  layouts.map(layout => cuts_of(layout.rows))
}

pub spec fn Layout.has_true_spread(self, rows: Rows) -> Bool {
  opaque
  @spread.exact().is_same(spread_of(rows.photos, rows.screen, cuts_of(@rows)))
}

// The indexes of the photos that a visitor sees, reading the rows from the top.
pub spec fn photos_shown(chosen: [Row]) -> List<Int> {
  chosen.flat_map(row => range_list(row.start, row.end))
}

proof fn shows_each_photo_in_order(chosen: [Row], rows: Rows, end: Int) {
  require lays_out(chosen, rows, end)
  decreases chosen.size
  claim photos_shown(chosen) == range_list(0, end)

  if chosen.last() is some(last) {
    shows_each_photo_in_order(chosen[..chosen.size - 1], rows, last.start)
  }
}

// Returns the `wanted` layouts of least spread, or all of them if there are fewer. A tie goes to
// the layout with taller rows, and then to the one that breaks earlier.
pub fn most_even(rows: Rows, wanted: Int) -> List<Layout> {
  require not rows.photos.is_empty()
  claim every layout in result { lays_out(layout.rows, rows, rows.photos.size) }
  claim every layout in result { photos_shown(layout.rows) == range_list(0, rows.photos.size) } by {
    shows_each_photo_in_order(layout.rows, rows, rows.photos.size)
  }

  // As many are listed as were asked for and exist, all different and with their true spreads.
  claim result.size == min(max(wanted, 0), all_layouts(rows.photos, rows.screen).size)
  claim cuts_of_each(result).all_distinct(cuts => cuts)
  claim every layout in result { layout.has_true_spread(rows) }

  // The most even come first, and ties go as this function's comment says.
  claim skips_none_more_even(rows.photos, rows.screen, cuts_of_each(result))
  claim are_the_first(rows.photos, rows.screen, cuts_of_each(result))

  if wanted <= 0 { return [] }
  if rows.sets_lone_rows_apart and rows.photos.all(photo => photo.is_alone) {
    return all_lone_layouts(rows)
  }

  ranking = Ranking(rows)
  var found = List<Layout>(), queue = Heap<Bounded>()
  everything = Group { shortest_from: 0, shortest_to: ranking.heights.size - 1, tallest_from: 0 }
  ranking.enqueue(rows, everything, edit queue)
  proof search_starts(ranking, rows, everything, queue.items())
  while found.size < wanted {
    // What's been found is the start of the full order, and the queue has all the other layouts.
    invariant are_the_first(rows.photos, rows.screen, cuts_of_each(found))
    invariant found.size == wanted or ranking.has_the_rest(rows, queue.items(), cuts_of_each(found))

    spec listed = cuts_of_each(found)
    spec before = queue.items()
    best = ranking.dequeue(rows, edit queue) else break
    spec others = queue.items()
    spec goal = Goal { rows, ranking, best }
    group = best.group
    if group.shortest_from < group.shortest_to {
      middle = (group.shortest_from + group.shortest_to) / 2
      ranking.enqueue(rows, Group { ..group, shortest_to: middle }, edit queue)
      ranking.enqueue(rows, Group { ..group, shortest_from: middle + 1 }, edit queue)
    } else {
      next = layouts_at_bound(rows, ranking, best, wanted - found.size)
      spec added = cuts_of_each(next)
      proof bound_is_their_spread(goal, next)
      proof order_goes_on(goal, before, others, listed, added)
      found.append(next)
      taller = Group { ..group, tallest_from: best.tallest + 1 }
      ranking.enqueue(rows, taller, edit queue)
      proof if found.size < wanted {
        rest_is_queued(goal, before, others, taller, queue.items(), listed, added)
      }
    }
  }

  proof first_are_the_most_even(rows, cuts_of_each(found))
  proof if found.size < wanted {
    none_is_left(ranking, rows, queue.items(), cuts_of_each(found))
  }

  found
}

// When every row is set apart, there's at most one layout, and it has no heights to rank.
fn all_lone_layouts(rows: Rows) -> List<Layout> {
  proved require not has_counted_photo(rows)
  claim every layout in result {
    lays_out(layout.rows, rows, rows.photos.size) and layout.has_true_spread(rows)
  }

  claim cuts_of_each(result) == all_layouts(rows.photos, rows.screen) and result.size <= 1

  var chosen = List<Row>()
  for at, list in rows.starting_at {
    proof lone_row_comes_next(rows, chosen, at)
    row = list.first() else return []
    chosen.push(row)
  }

  proof rows_make_a_run(chosen, rows, rows.photos.size)
  proof lone_layout_is_the_only_one(rows, cuts_of(chosen))
  proof lone_rows_have_no_height(rows, cuts_of(chosen))
  [Layout { rows: chosen, spread: Fraction.zero() }]
}

// A height's index in `Ranking.heights`. Ranks compare just as their heights do, and much faster.
type Rank = Int

type RankedRow { end: Size, rank: Rank? }  // A row that's set apart has no rank.

type Ranking {
  heights: List<Fraction>,             // The rows' distinct heights, from the least.
  starting_at: List<List<RankedRow>>,  // These match `Rows.starting_at`, item for item.
}

// Where a row is in `Rows.starting_at`, and its height to 64 binary places.
type Entry { start: Size, index: Size, rough_height: Integer }

fn Ranking.new(rows: Rows) -> Ranking {
  claim result.ranks(rows)

  entries = sorted_entries(rows)
  var heights = List<Fraction>()
  var starting_at =
    rows.starting_at.map(list => list.map(row => RankedRow { end: row.end, rank: none }))
  for at, entry in entries {
    invariant has_same_rows(starting_at, rows) and is_rising(heights)
    invariant ranks_none_set_apart(starting_at, rows)
    invariant at == 0 or heights[heights.size - 1].exact().is_same(entries[at - 1].height(rows))
    invariant every i in 0..at {
      has_true_rank(heights, starting_at, rows, entries[i].start, entries[i].index)
    }

    if at == 0 or is_shorter(rows, entries[at - 1], entry) {
      heights.push(rows.starting_at[entry.start][entry.index].height)
    }

    starting_at[entry.start][entry.index].rank = heights.size - 1
  }

  Ranking { heights, starting_at }
}

// Returns an entry for each row that isn't set apart, from the shortest.
fn sorted_entries(rows: Rows) -> List<Entry> {
  claim every entry in result { entry.is_of(rows) }
  claim every start, list in rows.starting_at {
    every index in 0..list.size {
      is_set_apart_at(rows, start, index) or has_entry(result, start, index)
    }
  }

  claim every i in 1..result.size {
    result[i - 1].height(rows).is_at_most(result[i].height(rows))
  }

  var entries = List<Entry>()
  for start, list in rows.starting_at {
    invariant every entry in entries { entry.is_of(rows) }
    invariant every done in 0..start {
      every index in 0..rows.starting_at[done].size {
        is_set_apart_at(rows, done, index) or has_entry(entries, done, index)
      }
    }

    for index, row in list {
      invariant every entry in entries { entry.is_of(rows) }
      invariant every done in 0..start {
        every i in 0..rows.starting_at[done].size {
          is_set_apart_at(rows, done, i) or has_entry(entries, done, i)
        }
      }

      invariant every i in 0..index {
        is_set_apart_at(rows, start, i) or has_entry(entries, start, i)
      }

      if rows.is_set_apart(row) { continue }
      entries.push(Entry { start, index, rough_height: row.height.fixed_point(64) })
    }
  }

  prove is_strict_weak_order(entries, (a, b) => is_shorter(rows, a, b))
  entries.sort_with((a, b) => is_shorter(rows, a, b))
  entries
}

// Comparing long rows' fractions is slow. Rounding down never reverses an order, so they're only
// needed when the rough heights tie.
fn is_shorter(rows: Rows, a: Entry, b: Entry) -> Bool {
  claim if a.is_of(rows) and b.is_of(rows) { result == a.height(rows).is_less(b.height(rows)) }

  order = a.rough_height.compare(b.rough_height)
  if order != 0 { return order < 0 }
  rows.starting_at[a.start][a.index].height.compare(rows.starting_at[b.start][b.index].height) < 0
}

// The layouts whose shortest row is in `shortest_from..=shortest_to`, and whose tallest is at least
// `tallest_from`.
type Group { shortest_from: Rank, shortest_to: Rank, tallest_from: Rank }

// What an unfinished layout still needs to be in a group, as a set of the bits below.
type Needs = Int where 0 <= it <= 3

const needs_short_row = 1
const needs_tall_row = 2
const needs_both = needs_short_row | needs_tall_row

fn Group.needs_after(self, needs: Needs, row: RankedRow) -> Needs {
  claim result == @needs_after_rank(needs, row.rank)

  rank = row.rank else return needs
  short = if rank > @shortest_to { needs_short_row } else { 0 }
  tall = if rank < @tallest_from { needs_tall_row } else { 0 }
  needs & (short | tall)
}

// For each position and each `Needs`, the lowest that the tallest of the remaining rows can be.
// It's none if no remaining rows finish a layout in the group.
type Ceilings = List<[Rank?; 4]>

fn Ranking.ceilings(self, group: Group) -> Ceilings {
  proved require @goes_forward()
  claim @has_ceilings(group, result)

  var ceilings: Ceilings = List.filled(@starting_at.size + 1, [none; 4])
  ceilings[@starting_at.size][0] = 0
  for start, list in reverse @starting_at {
    invariant group.leaves_room(ceilings)

    spec before = ceilings
    for at, row in list {
      invariant every i in 0..at {
        every needs in 0..4 { group.allows_for(ceilings, start, list[i], needs) }
      }

      spec was = ceilings
      for needs in 0..=needs_both {
        invariant differ_only_at(ceilings, before, start) and group.leaves_room(ceilings)
        invariant every each in 0..4 {
          if was[start][each] is some(rank) { is_at_most(ceilings, start, each, rank) }
        }

        invariant every done in 0..needs { group.allows_for(ceilings, start, row, done) }

        ceiling = group.ceiling_through(row, needs, ceilings) else continue
        ceilings[start][needs] = min(ceiling, ceilings[start][needs] else ceiling)
      }
    }
  }

  ceilings
}

// The ceiling at a row's start, if that row is the next one.
fn Group.ceiling_through(self, row: RankedRow, needs: Needs, ceilings: Ceilings) -> Rank? {
  rank = row.rank else return ceilings[row.end][needs]
  if rank < @shortest_from { return none }
  max(rank, try ceilings[row.end][@needs_after(needs, row)])
}

// A group that isn't empty. `tallest` is the lowest that its layouts' tallest row can be, and none
// of them has less than `spread`.
type Bounded { group: Group, tallest: Rank, spread: Fraction }

// Returns none if the group is empty.
fn Ranking.bound(self, rows: Rows, group: Group) -> Bounded? {
  proved require @ranks(rows)
  claim match result {
    some(bounded) => bounded.group == group and bounded.is_sound(self, rows)
    none => every cuts in all_layouts(rows.photos, rows.screen) { not group.has(self, cuts) }
  }

  ceilings = @ceilings(group)
  prove every cuts in all_layouts(rows.photos, rows.screen) {
    if group.has(self, cuts) { is_at_most(ceilings, 0, needs_both, @top(cuts)) }
  } by {
    validity.all_layouts_is_exact(rows.photos, rows.screen, cuts)
    ceilings_admit(self, rows, group, ceilings, cuts, 1)
  }

  tallest = try ceilings[0][needs_both]
  spread = @heights[tallest].minus(@heights[min(group.shortest_to, tallest)])
  Bounded { group, tallest, spread }
}

fn Ranking.enqueue(self, rows: Rows, group: Group, edit queue: Heap<Bounded>) {
  proved require @ranks(rows), @is_queue(rows, queue.items())
  claim @is_queue(rows, queue.items()) and @adds(rows, (old queue).items(), group, queue.items())

  bounded = @bound(rows, group) else return
  queue.push(bounded, comes_first)
}

fn Ranking.dequeue(self, rows: Rows, edit queue: Heap<Bounded>) -> Bounded? {
  proved require @is_queue(rows, queue.items())
  claim @is_queue(rows, queue.items())
  claim if result is some(best) {
    best.is_sound(self, rows)
      and best.leads(queue.items())
      and @adds(rows, queue.items(), best.group, (old queue).items())
  } else {
    queue.items().size == 0 and identical(queue.items(), (old queue).items())
  }

  proof bounds_are_ordered(queue.items())
  queue.pop(comes_first)
}

fn comes_first(a: Bounded, b: Bounded) -> Bool {
  claim result == a.is_ahead_of(b)

  order = a.spread.compare(b.spread)
  order < 0 or (order == 0 and a.group.shortest_to > b.group.shortest_to)
}

// A position in the layout that's being built, and how many of the rows from there have been tried.
type Choice { position: Size, needs: Needs, tried: Size = 0 }

// Returns up to `wanted` of a group's layouts that meet its bound, with earlier breaks first. It
// backtracks, but the ceilings keep it out of every dead end.
fn layouts_at_bound(rows: Rows, ranking: Ranking, best: Bounded, wanted: Int) -> List<Layout> {
  spec goal = Goal { rows, ranking, best }
  proved require ranking.ranks(rows), rows.photos.size > 0, wanted > 0
  claim every layout in result {
    lays_out(layout.rows, rows, rows.photos.size) and layout.spread == best.spread
  }

  claim result.size <= wanted and goal.begins_with(cuts_of_each(result))
  claim result.size == wanted or goal.is_all_in(cuts_of_each(result))

  ceilings = ranking.ceilings(best.group)
  var found = List<Layout>(), chosen = List<Row>(), earlier = List<Choice>()
  var choice = Choice { position: 0, needs: needs_both }
  proof walk_starts(goal, choice)
  while found.size < wanted {
    invariant lays_out(chosen, rows, choice.position) and earlier.size == chosen.size
    invariant goal.is_trail(earlier, choice, cuts_of(chosen))

    // It has found just the layouts that meet the bound and break earlier than the next to be
    // tried.
    invariant goal.is_walked_to(cuts_of_each(found), cuts_of(chosen), choice.tried_to(rows))

    spec path = cuts_of(chosen)
    spec listed = cuts_of_each(found)
    is_finished = choice.position == rows.photos.size
    if is_finished { found.push(Layout { rows: chosen, spread: best.spread }) }
    if is_finished or choice.tried == rows.starting_at[choice.position].size {
      proof rows_make_a_run(chosen, rows, choice.position)
      proof walk_goes_back(goal, earlier, choice, path, listed, cuts_of_each(found))
      choice = earlier.pop() else break
      chosen.pop()
      continue
    }

    row = rows.starting_at[choice.position][choice.tried]
    ranked = ranking.starting_at[choice.position][choice.tried]
    spec untried = choice
    choice.tried += 1
    proof walk_tries_a_row(goal, ceilings, earlier, untried, choice, ranked, path, listed)
    ceiling = best.group.ceiling_through(ranked, choice.needs, ceilings) else continue
    if ceiling <= best.tallest {
      next = Choice { position: row.end, needs: best.group.needs_after(choice.needs, ranked) }
      earlier.push(choice)
      chosen.push(row)
      choice = next
    }
  }

  found
}
