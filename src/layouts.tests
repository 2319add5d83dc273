import ./model { samples, screen_600, squares }

test "rows of one or two photos give a Fibonacci number" {
  expect count(Rows(squares(10), screen_600(300, 600))).decimal() == "89"
  expect count(Rows(squares(100), screen_600(300, 600))).decimal() == "573147844013817084101"
}

test "when any row will do, each position doubles the count" {
  expect count(Rows(squares(130), screen_600(1, 600))) == Nat.from_u64(2).pow(129)
}

test "the count is the model's" (seed: u64) {
  for sample in samples(seed) {
    expect count(Rows(sample.photos, sample.screen)).decimal() == "{sample.layouts().size}"
  }
}

test "the samples often have no layout, one, and many" {
  var counts = List<Int>()
  for seed in 0..20 {
    counts.append(samples(u64(seed)).map(sample => sample.layouts().size))
  }

  expect counts.count(n => n == 0) >= 20
  expect counts.count(n => n == 1) >= 20
  expect counts.count(n => n >= 10) >= 20
}
