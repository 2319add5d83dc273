// Says where each valid row starts and ends, and nothing of its height. On a screen that has
// `fallback` and a layout, the valid rows are those of the valid layouts. On any other, they're all
// the allowed rows.
//
// Heights are what cost time and memory, and only the rows of a layout need them. So whether
// there's a layout, and what's to blame if there isn't, are worked out from this alone.
import ./allowed { Allowed }
import ./fallback { Budget, budget_for }
import ./gallery { Photo, Screen, may_break }
import ./validity { fallbacks_needed, is_valid_row }

pub type Spans {
  pub readonly photos: List<Photo>,
  pub readonly screen: Screen,
  allowed: Allowed,
  budget: Budget?,
}
  claim @allowed.is_for(@photos, @screen)
  claim @budget?.fallbacks_needed() == fallbacks_needed(@photos, @screen)
  claim if @budget is some(known) { known.is_for(@photos, @screen) }

pub fn Spans.new(photos: [Photo], screen: Screen) -> Spans {
  claim result.photos == photos and result.screen == screen

  allowed = Allowed(photos, screen)
  budget = budget_for(photos, screen, allowed)
  Spans { photos, screen, allowed, budget }
}

// It's none without a fallback range or a layout.
pub fn Spans.fallbacks_needed(self) -> Size? {
  claim result == fallbacks_needed(@photos, @screen)

  @budget?.fallbacks_needed()
}

// Where each valid row from `start` ends, in order.
pub fn Spans.valid_ends(self, start: Size) -> List<Size> {
  require start < @photos.size
  claim every end in result { is_valid_row(@photos, @screen, start, end) }
  claim every end in 0..=@photos.size {
    if is_valid_row(@photos, @screen, start, end) { result.has(end) }
  }

  claim every j in 0..result.size {
    every i in 0..j { result[i] < result[j] }
  }

  if not may_break(@photos, start) { return [] }
  var ends = List<Size>()
  for end in start + 1..@allowed.last_end(start) + 1 {
    invariant every each in ends { each < end and is_valid_row(@photos, @screen, start, each) }

    is_valid = match @budget {
      some(known) => known.is_valid_row(@photos, @allowed, start, end)
      none => @allowed.has(@photos, start, end)
    }

    if is_valid { ends.push(end) }
  }

  ends
}
