// Groups of layouts, and the lowest that the tallest row can be in each, which bounds its spread.
part of evenness

// The layouts whose shortest row is in `shortest_from..=shortest_to`, and whose tallest is at least
// `tallest_from`.
type Group { shortest_from: Rank, shortest_to: Rank, tallest_from: Rank }

// What an unfinished layout still needs to be in a group, as a set of the bits below.
type Needs = Int where 0 <= it <= 3

const needs_short_row = 1
const needs_tall_row = 2
const needs_both = needs_short_row | needs_tall_row

fn Group.needs_after(self, needs: Needs, row: RankedRow) -> Needs {
  claim result == @needs_after_rank(needs, row.rank)

  rank = row.rank else return needs
  short = if rank > @shortest_to { needs_short_row } else { 0 }
  tall = if rank < @tallest_from { needs_tall_row } else { 0 }
  needs & (short | tall)
}

// For each position and each `Needs`, the lowest that the tallest of the remaining rows can be.
// It's none if no remaining rows finish a layout in the group.
type Ceilings = List<[Rank?; 4]>

fn Ranking.ceilings(self, group: Group) -> Ceilings {
  proved require @goes_forward()
  claim @has_ceilings(group, result)

  var ceilings: Ceilings = List.filled(@starting_at.size + 1, [none; 4])
  ceilings[@starting_at.size][0] = 0
  for start, list in reverse @starting_at {
    invariant group.leaves_room(ceilings)

    spec before = ceilings
    for at, row in list {
      invariant every i in 0..at {
        every needs in 0..4 { group.allows_for(ceilings, start, list[i], needs) }
      }

      spec was = ceilings
      for needs in 0..=needs_both {
        invariant differ_only_at(ceilings, before, start) and group.leaves_room(ceilings)
        invariant every each in 0..4 {
          if was[start][each] is some(rank) { is_at_most(ceilings, start, each, rank) }
        }

        invariant every done in 0..needs { group.allows_for(ceilings, start, row, done) }

        ceiling = group.ceiling_through(row, needs, ceilings) else continue
        ceilings[start][needs] = min(ceiling, ceilings[start][needs] else ceiling)
      }
    }
  }

  ceilings
}

// The ceiling at a row's start, if that row is the next one.
fn Group.ceiling_through(self, row: RankedRow, needs: Needs, ceilings: Ceilings) -> Rank? {
  rank = row.rank else return ceilings[row.end][needs]
  if rank < @shortest_from { return none }
  max(rank, try ceilings[row.end][@needs_after(needs, row)])
}

// A group that isn't empty. `tallest` is the lowest that its layouts' tallest row can be, and none
// of them has less than `spread`.
type Bounded { group: Group, tallest: Rank, spread: Fraction }

// Returns none if the group is empty.
fn Ranking.bound(self, rows: Rows, group: Group) -> Bounded? {
  proved require @ranks(rows)
  claim match result {
    some(bounded) => bounded.group == group and bounded.is_sound(self, rows)
    none => every cuts in all_layouts(rows.photos, rows.screen) { not group.has(self, cuts) }
  }

  ceilings = @ceilings(group)
  prove every cuts in all_layouts(rows.photos, rows.screen) {
    if group.has(self, cuts) { is_at_most(ceilings, 0, needs_both, @top(cuts)) }
  } by {
    validity.all_layouts_is_exact(rows.photos, rows.screen, cuts)
    ceilings_admit(self, rows, group, ceilings, cuts, 1)
  }

  tallest = try ceilings[0][needs_both]
  spread = @heights[tallest].minus(@heights[min(group.shortest_to, tallest)])
  Bounded { group, tallest, spread }
}
