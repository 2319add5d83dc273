import ./testing/fixtures { crops, photos_sized, screen_600, squares }
import ./testing/model { Sample }
import ./testing/samples { samples }

fn expect_the_models_rows(sample: Sample) {
  allowed = Allowed(sample.photos, sample.screen)
  for start in 0..sample.photos.size {
    for end in start + 1..=sample.photos.size {
      expect allowed.has(sample.photos, start, end) == sample.accepts(start, end)
      if sample.accepts(start, end) {
        expect end <= allowed.last_end(start)
        expect allowed.is_fallback(start, end) == sample.is_fallback(start, end)
      }
    }
  }
}

test "the allowed rows and the fallback rows are the model's" (seed: u64) {
  for sample in samples(seed) { expect_the_models_rows(sample) }
}

test "they're the model's when the longest rows are about 1 px high" {
  photos = each(crops(90), squares(90))
  rows = Heights { min: 5, max: 10 }
  screen = Screen { width: 60, rows, gap: each(0, 1), fallback: Heights { min: 1, max: 50 } }
  expect_the_models_rows(Sample(photos, screen))
}

test "a row of hundreds of photos is allowed right on its limit, and not a hair past it" {
  huge = Int.max_value()
  photos = squares(600) + photos_sized([(huge, huge - 1)])
  allowed = Allowed(photos, screen_600(1, 600))
  expect allowed.has(photos, 0, 600)
  expect allowed.has(photos, 1, 600) and not allowed.has(photos, 1, 601)
}
