import ./testing/fixtures { screen_600, squares }
import ./testing/samples { samples }

test "each photo that's too wide for any row is blamed by itself" {
  var photos = squares(7)
  photos[1].width = 9
  photos[5].width = 9
  expect stretches(Spans(photos, screen_600(200, 600)))
    == [Stretch { start: 1, dead_end: 1, end: 2 }, Stretch { start: 5, dead_end: 5, end: 6 }]
}

test "a pair that doesn't fit is blamed as one" {
  var photos = squares(5)
  photos[2].is_paired_with_next = true
  expect stretches(Spans(photos, screen_600(400, 600)))
    == [Stretch { start: 2, dead_end: 2, end: 4 }]
}

test "an odd number of photos between two pairs is blamed, though each is in some valid row" {
  var photos = squares(11)
  photos[2].is_paired_with_next = true
  photos[7].is_paired_with_next = true
  expect stretches(Spans(photos, screen_600(300, 300)))
    == [Stretch { start: 4, dead_end: 6, end: 7 }]
}

test "the whole gallery is blamed if only its length is wrong" {
  expect stretches(Spans(squares(7), screen_600(200, 200)))
    == [Stretch { start: 0, dead_end: 6, end: 7 }]
}

test "the stretches are the model's" (seed: u64) {
  for sample in samples(seed) {
    spans = Spans(sample.photos, sample.screen)
    found = stretches(spans)
    expect found.map(stretch => (Int(stretch.start), Int(stretch.end)))
      == sample.blocked_stretches()
    expect found.is_empty() != sample.layouts().is_empty()
    expect found.all(stretch => spans.valid_ends(stretch.dead_end).is_empty())
  }
}
