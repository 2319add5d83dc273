// What the queue holds, and in what order.
part of evenness

spec fn Bounded.is_ahead_of(self, other: Bounded) -> Bool {
  @spread.exact().is_less(other.spread.exact())
    or (@spread.exact().is_same(other.spread.exact())
      and @group.shortest_to > other.group.shortest_to)
}

spec fn Bounded.leads(self, others: [Bounded]) -> Bool {
  every other in others { not other.is_ahead_of(self) }
}

proof fn bounds_are_ordered(queue: [Bounded]) { claim is_strict_weak_order(queue, comes_first) }

spec fn Ranking.is_queue(self, rows: Rows, queue: [Bounded]) -> Bool {
  opaque
  is_heap(queue, (a, b) => a.is_ahead_of(b))
    and every bounded in queue { bounded.is_sound(self, rows) }
}

spec fn Ranking.times_queued(self, queue: [Bounded], cuts: [Int]) -> Int {
  queue.count(bounded => bounded.group.has(self, cuts))
}

// Whether `larger` has the layouts of `smaller`, and those of the group.
spec fn Ranking.adds(
  self,
  rows: Rows,
  smaller: [Bounded],
  group: Group,
  larger: [Bounded],
) -> Bool {
  opaque

  every cuts in all_layouts(rows.photos, rows.screen) {
    @times_queued(larger, cuts) == @times_queued(smaller, cuts) + Int(group.has(self, cuts))
  }
}
