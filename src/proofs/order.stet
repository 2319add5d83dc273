// Why there's only one way to list the first few layouts.
part of validity

proof fn one_breaks_earlier(a: [Int], b: [Int]) {
  decreases a.size + b.size
  claim a.is_prefix_of(b) or b.is_prefix_of(a) or breaks_earlier(a, b) or breaks_earlier(b, a)

  if a.size > 0 { one_breaks_earlier(a[..a.size - 1], b) }
  if b.size > 0 { one_breaks_earlier(a, b[..b.size - 1]) }
}

proof fn one_comes_before(photos: [Photo], screen: Screen, a: List<Int>, b: List<Int>) {
  require all_layouts(photos, screen).has(a), all_layouts(photos, screen).has(b)
  claim (a != b) == (comes_before(photos, screen, a, b) or comes_before(photos, screen, b, a))

  all_layouts_is_exact(photos, screen, a)
  all_layouts_is_exact(photos, screen, b)
  one_breaks_earlier(a, b)
}

pub proof fn first_are_a_prefix(
  photos: [Photo],
  screen: Screen,
  few: [List<Int>],
  many: [List<Int>],
) {
  require are_the_first(photos, screen, few), are_the_first(photos, screen, many)
  require few.size <= many.size
  decreases many.size
  claim few.is_prefix_of(many)

  if few.size == 0 { return }
  if few.size < many.size {
    first_are_a_prefix(photos, screen, few, many[..many.size - 1])
    return
  }

  last = few.size - 1
  first_are_a_prefix(photos, screen, few[..last], many[..last])
  one_comes_before(photos, screen, few[last], many[last])
}
