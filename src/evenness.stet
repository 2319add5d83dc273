// Finds the most even layouts, out of far too many to look at one by one.
//
// A layout's *spread* is its tallest row's height minus its shortest row's, leaving out any
// that are set apart.
//
// The search is a branch and bound. It keeps the layouts that it hasn't listed in disjoint groups,
// each with a lower bound on their spreads, and always takes the group whose bound is least. If
// that group's layouts may differ in their shortest height, it's halved. Otherwise the bound is
// exact, so the layouts that meet it are the next most even.
import big { Integer }
import ./fraction { Fraction }
import ./measuring { Row, true_height_is_exact }
import ./ratio { Ratio }
import ./rows { Rows }
import ./validity {
  all_layouts, are_the_first, breaks_earlier, comes_before, has_counted_row, is_better, is_layout,
  is_set_apart, is_valid_row, row_height, shortest_height, skips_none_more_even, spread_of,
  tallest_height,
}

// Each of these rests only on those before it.
part evenness/layout, evenness/ranking, evenness/ceilings, evenness/queue, evenness/backtracking

part proofs/layout, proofs/ranking, proofs/ceilings, proofs/queue, proofs/backtracking
part proofs/lone, proofs/search

// Returns the `wanted` layouts of least spread, or all of them if there are fewer. A tie goes to
// the layout with taller rows, and then to the one that breaks earlier.
pub fn most_even(rows: Rows, wanted: Int) -> List<Layout> {
  require not rows.photos.is_empty()
  claim every layout in result { lays_out(layout.rows, rows, rows.photos.size) }
  claim every layout in result { photos_shown(layout.rows) == range_list(0, rows.photos.size) } by {
    shows_each_photo_in_order(layout.rows, rows, rows.photos.size)
  }

  // As many are listed as were asked for and exist, all different and with their true spreads.
  claim result.size == min(max(wanted, 0), all_layouts(rows.photos, rows.screen).size)
  claim cuts_of_each(result).all_distinct(cuts => cuts)
  claim every layout in result { layout.has_true_spread(rows) }

  // The most even come first, and ties go as this function's comment says.
  claim skips_none_more_even(rows.photos, rows.screen, cuts_of_each(result))
  claim are_the_first(rows.photos, rows.screen, cuts_of_each(result))

  if wanted <= 0 { return [] }
  if rows.sets_lone_rows_apart and rows.photos.all(photo => photo.is_alone) {
    return all_lone_layouts(rows)
  }

  ranking = Ranking(rows)
  var found = List<Layout>(), queue = Heap<Bounded>()
  everything = Group { shortest_from: 0, shortest_to: ranking.heights.size - 1, tallest_from: 0 }
  ranking.enqueue(rows, everything, edit queue)
  proof search_starts(ranking, rows, everything, queue.items())
  while found.size < wanted {
    // What's been found is the start of the full order, and the queue has all the other layouts.
    invariant are_the_first(rows.photos, rows.screen, cuts_of_each(found))
    invariant found.size == wanted or ranking.has_the_rest(rows, queue.items(), cuts_of_each(found))

    spec listed = cuts_of_each(found)
    spec before = queue.items()
    best = ranking.dequeue(rows, edit queue) else break
    spec others = queue.items()
    spec goal = Goal { rows, ranking, best }
    group = best.group
    if group.shortest_from < group.shortest_to {
      middle = (group.shortest_from + group.shortest_to) / 2
      ranking.enqueue(rows, Group { ..group, shortest_to: middle }, edit queue)
      ranking.enqueue(rows, Group { ..group, shortest_from: middle + 1 }, edit queue)
    } else {
      next = layouts_at_bound(rows, ranking, best, wanted - found.size)
      spec added = cuts_of_each(next)
      proof bound_is_their_spread(goal, next)
      proof order_goes_on(goal, before, others, listed, added)
      found.append(next)
      taller = Group { ..group, tallest_from: best.tallest + 1 }
      ranking.enqueue(rows, taller, edit queue)
      proof if found.size < wanted {
        rest_is_queued(goal, before, others, taller, queue.items(), listed, added)
      }
    }
  }

  proof first_are_the_most_even(rows, cuts_of_each(found))
  proof if found.size < wanted {
    none_is_left(ranking, rows, queue.items(), cuts_of_each(found))
  }

  found
}

// When every row is set apart, there's at most one layout, and it has no heights to rank.
fn all_lone_layouts(rows: Rows) -> List<Layout> {
  proved require not has_counted_photo(rows)
  claim every layout in result {
    lays_out(layout.rows, rows, rows.photos.size) and layout.has_true_spread(rows)
  }

  claim cuts_of_each(result) == all_layouts(rows.photos, rows.screen) and result.size <= 1

  var chosen = List<Row>()
  for at, list in rows.starting_at {
    proof lone_row_comes_next(rows, chosen, at)
    row = list.first() else return []
    chosen.push(row)
  }

  proof rows_make_a_run(chosen, rows, rows.photos.size)
  proof lone_layout_is_the_only_one(rows, cuts_of(chosen))
  proof lone_rows_have_no_height(rows, cuts_of(chosen))
  [Layout { rows: chosen, spread: Fraction.zero() }]
}
