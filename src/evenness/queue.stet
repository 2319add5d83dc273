// The groups that are still to be searched, with the least bound first.
part of evenness

fn Ranking.enqueue(self, rows: Rows, group: Group, edit queue: Heap<Bounded>) {
  proved require @ranks(rows), @is_queue(rows, queue.items())
  claim @is_queue(rows, queue.items()) and @adds(rows, (old queue).items(), group, queue.items())

  bounded = @bound(rows, group) else return
  queue.push(bounded, comes_first)
}

fn Ranking.dequeue(self, rows: Rows, edit queue: Heap<Bounded>) -> Bounded? {
  proved require @is_queue(rows, queue.items())
  claim @is_queue(rows, queue.items())
  claim if result is some(best) {
    best.is_sound(self, rows)
      and best.leads(queue.items())
      and @adds(rows, queue.items(), best.group, (old queue).items())
  } else {
    queue.items().size == 0 and identical(queue.items(), (old queue).items())
  }

  proof bounds_are_ordered(queue.items())
  queue.pop(comes_first)
}

fn comes_first(a: Bounded, b: Bounded) -> Bool {
  claim result == a.is_ahead_of(b)

  order = a.spread.compare(b.spread)
  order < 0 or (order == 0 and a.group.shortest_to > b.group.shortest_to)
}
