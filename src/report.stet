// Puts what's found about a screen into words.
import printf
import shlex
import ./evenness { Layout }
import ./gallery { Photo, Screen }
import ./layouts
import ./rows { Rows }

pub data Report { text: Text, has_layout: Bool }

// `top` is how many layouts to list.
pub fn for_screen(photos: [Photo], screen: Screen, top: Int) -> Report {
  rows = Rows(photos, screen)
  count = layouts.count(rows)
  if count.is_zero() {
    return Report { text: heading(screen, "no layout"), has_layout: false }
  }

  noun = if count.to_u64() == 1 { "layout" } else { "layouts" }
  text = heading(screen, "{count.decimal().with_commas()} {noun}")
    + breaks_section(rows)
    + layouts_section(rows, top)
  Report { text, has_layout: true }
}

fn heading(screen: Screen, verdict: Str) -> Text {
  gap = if screen.gap > 0 { ", gap {screen.gap} px" } else { "" }
  "Screen {screen.width} px (rows {screen.min_height}-{screen.max_height} px{gap}): {verdict}\n"
}

fn breaks_section(rows: Rows) -> Text {
  breaks = layouts.unavoidable_breaks(rows)
  if breaks.is_empty() { return "  Unavoidable breaks: none\n" }
  var text = "  Unavoidable breaks:\n"
  for position in breaks {
    text.add("    between {name(rows.photos[position - 1])} and {name(rows.photos[position])}\n")
  }

  text
}

fn layouts_section(rows: Rows, top: Int) -> Text {
  if top == 0 { return "" }
  var text = "  Most even layouts:\n"
  for index, layout in evenness.most_even(rows, top) {
    spread = layout.spread.decimal(:half_up)
    text.add("    {index + 1}. {layout.rows.size.with_noun("row", "rows")}, spread {spread} px\n")
    text.add(row_lines(rows.photos, layout))
  }

  text
}

fn row_lines(photos: [Photo], layout: Layout) -> Text {
  var text = ""
  for row in layout.rows {
    names = photos[row.start..row.end].map(name).join(" ")
    text.add("      {row.height.decimal(:half_up).pad_start(7)} px  {names}\n")
  }

  text
}

// Quotes a name as the gallery file would have to, so that it's clear where each one ends.
fn name(photo: Photo) -> Text { shlex.quote(printf.replace_control_chars(photo.name)) }
