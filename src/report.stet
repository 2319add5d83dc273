// Puts what's found about a screen into words.
import ./gallery { Photo, Screen }
import ./layouts
import ./rows { Rows }

pub data Report { text: Text, has_layout: Bool }

pub fn for_screen(photos: [Photo], screen: Screen) -> Report {
  rows = Rows(photos, screen)
  count = layouts.count(rows)
  if count.is_zero() {
    return Report { text: heading(screen, "no layout"), has_layout: false }
  }

  noun = if count.to_u64() == 1 { "layout" } else { "layouts" }
  Report { text: heading(screen, "{count.decimal().with_commas()} {noun}"), has_layout: true }
}

fn heading(screen: Screen, verdict: Str) -> Text {
  gap = if screen.gap > 0 { ", gap {screen.gap} px" } else { "" }
  "Screen {screen.width} px (rows {screen.min_height}-{screen.max_height} px{gap}): {verdict}\n"
}
