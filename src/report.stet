// Puts what's found about a screen into words.
import printf
import shlex
import ./gallery { Photo, Screen }
import ./layouts
import ./rows { Rows }

pub data Report { text: Text, has_layout: Bool }

pub fn for_screen(photos: [Photo], screen: Screen) -> Report {
  rows = Rows(photos, screen)
  count = layouts.count(rows)
  if count.is_zero() {
    return Report { text: heading(screen, "no layout"), has_layout: false }
  }

  noun = if count.to_u64() == 1 { "layout" } else { "layouts" }
  text = heading(screen, "{count.decimal().with_commas()} {noun}") + breaks_section(rows)
  Report { text, has_layout: true }
}

fn heading(screen: Screen, verdict: Str) -> Text {
  gap = if screen.gap > 0 { ", gap {screen.gap} px" } else { "" }
  "Screen {screen.width} px (rows {screen.min_height}-{screen.max_height} px{gap}): {verdict}\n"
}

fn breaks_section(rows: Rows) -> Text {
  breaks = layouts.unavoidable_breaks(rows)
  if breaks.is_empty() { return "  Unavoidable breaks: none\n" }
  var text = "  Unavoidable breaks:\n"
  for position in breaks {
    text.add("    between {name(rows.photos[position - 1])} and {name(rows.photos[position])}\n")
  }

  text
}

// Quotes a name as the gallery file would have to, so that it's clear where each one ends.
fn name(photo: Photo) -> Text { shlex.quote(printf.replace_control_chars(photo.name)) }
