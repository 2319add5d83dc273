// Puts what's found about a screen into words.
import ./blocked { Stretch }
import ./evenness { Layout, cuts_of, cuts_of_each, lays_out, most_even }
import ./faults { Fault }
import ./gallery { Heights, Photo, Screen }
import ./layouts
import ./measuring { Row, height_has_true_sign, height_is_written_truly }
import ./quoting
import ./ratio
import ./refusals { Refusal, refusals_at }
import ./rows { Rows }
import ./spans { Spans }
import ./validity { all_layouts, row_height, spread_of }

part proofs/top, wording

pub data Report { text: Text, has_layout: Bool }

// `top` is how many layouts to list.
pub fn for_screen(photos: [Photo], screen: Screen, top: Int) -> Report {
  claim result.has_layout == validity.has_layout(photos, screen)

  // The text has the true count and breaks, and the true heights and spreads of the most even
  // layouts.
  claim if result.has_layout {
    result.text
      == true_heading(photos, screen)
        + true_fallbacks(photos, screen)
        + true_breaks(photos, screen)
        + if top == 0 {
          []
        } else {
          true_layouts(photos, screen, cuts_of_each(most_even(Rows(photos, screen), top)))
        }
  }

  // Or else it has a section for each stretch that's to blame.
  claim if not result.has_layout {
    result.text
      == true_heading(photos, screen)
        + blame_section(photos, screen, blocked.stretches(Spans(photos, screen)))
  }

  // With no layout, a wide range may allow far more rows than there's time or memory to measure.
  spans = Spans(photos, screen)
  blamed = blocked.stretches(spans)
  if not blamed.is_empty() {
    text = heading(screen, "no layout") + blame_section(photos, screen, blamed)
    return Report { text, has_layout: false }
  }

  rows = Rows.of(spans)
  count = layouts.count(rows)
  noun = if count.to_u64() == 1 { "layout" } else { "layouts" }
  text = heading(screen, "{count.decimal().with_commas()} {noun}")
    + fallbacks_line(rows)
    + breaks_section(rows)
    + if top == 0 { "" } else { layouts_section(rows, most_even(rows, top)) }
  Report { text, has_layout: true }
}

// `top` changes only how many layouts are listed. With a smaller one, the report is the start of
// the same text, so it has the same spreads and marks.
pub proof fn smaller_top_gives_the_start(photos: [Photo], screen: Screen, few: Int, many: Int) {
  require 0 <= few <= many
  claim if for_screen(photos, screen, few) returns shorter
      and for_screen(photos, screen, many) returns longer {
    shorter.text.bytes.is_prefix_of(longer.text.bytes)
  } by {
    if few > 0 and validity.has_layout(photos, screen) {
      rows = Rows(photos, screen)
      listings_start_alike(
        photos,
        screen,
        cuts_of_each(most_even(rows, few)),
        cuts_of_each(most_even(rows, many)),
      )
    }
  }
}

fn heading(screen: Screen, verdict: Str) -> Text {
  claim result == heading_line(screen, verdict)

  gap = if screen.gap > 0 { ", gap {screen.gap} px" } else { "" }
  options = gap + range_option("alone", screen.alone) + range_option("fallback", screen.fallback)
  "Screen {screen.width} px (rows {screen.rows.min}-{screen.rows.max} px{options}): {verdict}\n"
}

fn range_option(option: Str, heights: Heights?) -> Text {
  claim result == range_words(option, heights)

  if heights is some(range) { ", {option} {range.min}-{range.max} px" } else { "" }
}

fn fallbacks_line(rows: Rows) -> Text {
  claim result == true_fallbacks(rows.photos, rows.screen)

  if rows.fallbacks_needed is some(count) { "  Fallback rows needed: {count}\n" } else { "" }
}

fn breaks_section(rows: Rows) -> Text {
  claim if validity.has_layout(rows.photos, rows.screen) {
    result == true_breaks(rows.photos, rows.screen)
  }

  breaks = layouts.unavoidable_breaks(rows)
  if breaks.is_empty() { return "  Unavoidable breaks: none\n" }
  var text = "  Unavoidable breaks:\n"
  for position in breaks {
    line = "    between {name(rows.photos[position - 1])} and {name(rows.photos[position])}\n"
    prove line == break_line(rows.photos, position)
    text.add(line)
  }

  text
}

fn layouts_section(rows: Rows, found: [Layout]) -> Text {
  proved require every layout in found {
    lays_out(layout.rows, rows, rows.photos.size) and layout.has_true_spread(rows)
  }

  claim result == true_layouts(rows.photos, rows.screen, cuts_of_each(found))

  var text = "  Most even layouts:\n"
  for index, layout in found {
    spec true_spread = spread_of(rows.photos, rows.screen, cuts_of(layout.rows))
    proof ratio.same_ratios_are_written_alike(layout.spread.exact(), true_spread, :half_up)
    spread = layout.spread.decimal(:half_up)
    line = "    {index + 1}. {layout.rows.size.with_noun("row", "rows")}, spread {spread} px\n"
    prove line == layout_line(index + 1, layout.rows.size, spread)
    text.add(line)
    text.add(row_lines(rows, layout))
  }

  text
}

fn row_lines(rows: Rows, layout: Layout) -> Text {
  proved require lays_out(layout.rows, rows, rows.photos.size)
  claim result == true_rows(rows.photos, rows.screen, cuts_of(layout.rows))

  var text = ""
  for at, row in layout.rows {
    invariant text == true_rows(rows.photos, rows.screen, cuts_of(layout.rows[..at]))

    proof evenness.row_follows_its_cuts(layout.rows, rows, rows.photos.size, at)
    proof height_is_written_truly(row, rows.photos, rows.screen, :half_up)
    names = rows.photos[row.start..row.end].map(name).join(" ")
    line = "      {row.height.decimal(:half_up).pad_start(7)} px  {names}{mark(rows, row)}\n"
    prove line == row_line(rows.photos, rows.screen, row.start, row.end)
    text.add(line)
  }

  text
}

fn mark(rows: Rows, row: Row) -> Str {
  proved require validity.is_valid_row(rows.photos, rows.screen, row.start, row.end)
  proved require row.has_true_height(rows.photos, rows.screen)
  claim result == true_mark(rows.photos, rows.screen, row.start, row.end)

  if rows.is_set_apart(row) { return "  (alone)" }
  if rows.is_fallback(row) { "  (fallback)" } else { "" }
}

fn blame_section(photos: [Photo], screen: Screen, blamed: [Stretch]) -> Text {
  claim result == blamed.flat_map(stretch => stretch_section(photos, screen, stretch).bytes)

  var text = ""
  for stretch in blamed { text.add(stretch_section(photos, screen, stretch)) }
  text
}

fn stretch_section(photos: [Photo], screen: Screen, stretch: Stretch) -> Text {
  claim result
    == stretch_line(photos, stretch.start, stretch.end)
      + rules_line(photos, stretch)
      + true_dead_end(
        photos,
        screen,
        stretch.dead_end,
        refusals_at(photos, screen, stretch.dead_end),
      )

  Stretch { start, dead_end, end } = stretch
  numbers = if end == start + 1 { "photo {end}" } else { "photos {start + 1}-{end}" }
  line = "  No valid rows can cover {span(photos, start, end)} ({numbers})\n"
  line + rules_line(photos, stretch) + dead_end_lines(photos, screen, dead_end)
}

fn rules_line(photos: [Photo], stretch: Stretch) -> Text {
  rules = rules_near(photos, stretch)
  if rules.is_empty() { "" } else { "    Rules in or beside it: {rules.join("; ")}\n" }
}

// The rules that name a photo of the stretch, or the one on either side of it.
fn rules_near(photos: [Photo], stretch: Stretch) -> List<Text> {
  var rules = List<Text>()
  for at in max(stretch.start - 2, 0)..min(stretch.end + 1, photos.size) {
    if photos[at].is_alone and at >= stretch.start - 1 { rules.push("alone {name(photos[at])}") }
    if photos[at].is_paired_with_next and at + 1 < photos.size { rules.push(pair(photos, at)) }
  }

  rules
}

fn dead_end_lines(photos: [Photo], screen: Screen, dead_end: Size) -> Text {
  claim result == true_dead_end(photos, screen, dead_end, refusals_at(photos, screen, dead_end))

  shown = refusals_at(photos, screen, dead_end)
  var text = "    No row can start at {name(photos[dead_end])}:\n"
  for refusal in shown {
    Refusal { row, reason } = refusal
    line = "      {span(photos, row.start, row.end)} {explain(photos, screen, row, reason)}\n"
    prove line == refusal_line(photos, screen, dead_end, row.end, reason)
    text.add(line)
  }

  text
}

// Heights are rounded away from the limit, so that a near miss never looks like a fit.
fn explain(photos: [Photo], screen: Screen, row: Row, reason: Fault) -> Text {
  proved require row.has_true_height(photos, screen)
  claim result == true_reason(photos, screen, row.start, row.end, reason)

  proof height_is_written_truly(row, photos, screen, :up)
  proof height_is_written_truly(row, photos, screen, :down)
  proof height_has_true_sign(row, photos, screen)
  match reason {
    :splits_pair(first) => "would split the {pair(photos, first)}"
    :crowds(loner) => "wouldn't leave {name(photos[loner])} alone"
    :too_tall => {
      ending = if row.end == photos.size { ", and no photos are left to add" } else { "" }
      "would be too tall, at {row.height.decimal(:up)} px{ending}"
    }
    :too_short if row.height.is_above(0) => "would be too short, at {row.height.decimal(:down)} px"
    :too_short => "would have no room beside the gaps"
  }
}

fn pair(photos: [Photo], first: Size) -> Text {
  "pair {name(photos[first])} {name(photos[first + 1])}"
}

fn span(photos: [Photo], start: Size, end: Size) -> Text {
  claim result == span_words(photos, start, end)

  if end == start + 1 { return name(photos[start]) }
  "{name(photos[start])} to {name(photos[end - 1])}"
}

fn name(photo: Photo) -> Text { quoting.quoted(photo.name) }
