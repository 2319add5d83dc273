// Lists the layouts of one group that meet its bound.
part of evenness

// A position in the layout that's being built, and how many of the rows from there have been tried.
type Choice { position: Size, needs: Needs, tried: Size = 0 }

// Returns up to `wanted` of a group's layouts that meet its bound, with earlier breaks first. It
// backtracks, but the ceilings keep it out of every dead end.
fn layouts_at_bound(rows: Rows, ranking: Ranking, best: Bounded, wanted: Int) -> List<Layout> {
  spec goal = Goal { rows, ranking, best }
  proved require ranking.ranks(rows), rows.photos.size > 0, wanted > 0
  claim every layout in result {
    lays_out(layout.rows, rows, rows.photos.size) and layout.spread == best.spread
  }

  claim result.size <= wanted and goal.begins_with(cuts_of_each(result))
  claim result.size == wanted or goal.is_all_in(cuts_of_each(result))

  ceilings = ranking.ceilings(best.group)
  var found = List<Layout>(), chosen = List<Row>(), earlier = List<Choice>()
  var choice = Choice { position: 0, needs: needs_both }
  proof walk_starts(goal, choice)
  while found.size < wanted {
    invariant lays_out(chosen, rows, choice.position) and earlier.size == chosen.size
    invariant goal.is_trail(earlier, choice, cuts_of(chosen))

    // It has found just the layouts that meet the bound and break earlier than the next to be
    // tried.
    invariant goal.is_walked_to(cuts_of_each(found), cuts_of(chosen), choice.tried_to(rows))

    spec path = cuts_of(chosen)
    spec listed = cuts_of_each(found)
    is_finished = choice.position == rows.photos.size
    if is_finished { found.push(Layout { rows: chosen, spread: best.spread }) }
    if is_finished or choice.tried == rows.starting_at[choice.position].size {
      proof rows_make_a_run(chosen, rows, choice.position)
      proof walk_goes_back(goal, earlier, choice, path, listed, cuts_of_each(found))
      choice = earlier.pop() else break
      chosen.pop()
      continue
    }

    row = rows.starting_at[choice.position][choice.tried]
    ranked = ranking.starting_at[choice.position][choice.tried]
    spec untried = choice
    choice.tried += 1
    proof walk_tries_a_row(goal, ceilings, earlier, untried, choice, ranked, path, listed)
    ceiling = best.group.ceiling_through(ranked, choice.needs, ceilings) else continue
    if ceiling <= best.tallest {
      next = Choice { position: row.end, needs: best.group.needs_after(choice.needs, ranked) }
      earlier.push(choice)
      chosen.push(row)
      choice = next
    }
  }

  found
}
