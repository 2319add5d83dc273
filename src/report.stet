// Puts what's found about a screen into words.
import ./blocked { Stretch }
import ./evenness { Layout, cuts_of, cuts_of_each, lays_out, most_even }
import ./faults { Fault, candidates, fault }
import ./gallery { Heights, Photo, Screen }
import ./layouts
import ./measuring { Row, height_has_true_sign, height_is_written_truly, stays_too_short }
import ./quoting
import ./ratio
import ./rows { Rows }
import ./spans { Spans }
import ./validity { all_layouts, row_height, spread_of }

part proofs/top, wording

pub data Report { text: Text, has_layout: Bool }

// `top` is how many layouts to list.
pub fn for_screen(photos: [Photo], screen: Screen, top: Int) -> Report {
  claim result.has_layout == validity.has_layout(photos, screen)

  // The text has the true count and breaks, and the true heights and spreads of the most even
  // layouts.
  claim if result.has_layout {
    result.text
      == true_heading(photos, screen)
        + true_fallbacks(photos, screen)
        + true_breaks(photos, screen)
        + if top == 0 {
          []
        } else {
          true_layouts(photos, screen, cuts_of_each(most_even(Rows(photos, screen), top)))
        }
  }

  // Or else it has a section for each stretch that's to blame.
  claim if not result.has_layout {
    result.text
      == true_heading(photos, screen)
        + blame_section(Spans(photos, screen), blocked.stretches(Spans(photos, screen)))
  }

  // With no layout, a wide range may allow far more rows than there's time or memory to measure.
  spans = Spans(photos, screen)
  blamed = blocked.stretches(spans)
  if not blamed.is_empty() {
    text = heading(screen, "no layout") + blame_section(spans, blamed)
    return Report { text, has_layout: false }
  }

  rows = Rows.of(spans)
  count = layouts.count(rows)
  noun = if count.to_u64() == 1 { "layout" } else { "layouts" }
  text = heading(screen, "{count.decimal().with_commas()} {noun}")
    + fallbacks_line(rows)
    + breaks_section(rows)
    + if top == 0 { "" } else { layouts_section(rows, most_even(rows, top)) }
  Report { text, has_layout: true }
}

// `top` changes only how many layouts are listed. With a smaller one, the report is the start of
// the same text, so it has the same spreads and marks.
pub proof fn smaller_top_gives_the_start(photos: [Photo], screen: Screen, few: Int, many: Int) {
  require 0 <= few <= many
  claim if for_screen(photos, screen, few) returns shorter
      and for_screen(photos, screen, many) returns longer {
    shorter.text.bytes.is_prefix_of(longer.text.bytes)
  } by {
    if few > 0 and validity.has_layout(photos, screen) {
      rows = Rows(photos, screen)
      listings_start_alike(
        photos,
        screen,
        cuts_of_each(most_even(rows, few)),
        cuts_of_each(most_even(rows, many)),
      )
    }
  }
}

fn heading(screen: Screen, verdict: Str) -> Text {
  claim result == heading_line(screen, verdict)

  gap = if screen.gap > 0 { ", gap {screen.gap} px" } else { "" }
  options = gap + range_option("alone", screen.alone) + range_option("fallback", screen.fallback)
  "Screen {screen.width} px (rows {screen.rows.min}-{screen.rows.max} px{options}): {verdict}\n"
}

fn range_option(option: Str, heights: Heights?) -> Text {
  claim result == range_words(option, heights)

  if heights is some(range) { ", {option} {range.min}-{range.max} px" } else { "" }
}

fn fallbacks_line(rows: Rows) -> Text {
  claim result == true_fallbacks(rows.photos, rows.screen)

  if rows.fallbacks_needed is some(count) { "  Fallback rows needed: {count}\n" } else { "" }
}

fn breaks_section(rows: Rows) -> Text {
  claim if validity.has_layout(rows.photos, rows.screen) {
    result == true_breaks(rows.photos, rows.screen)
  }

  breaks = layouts.unavoidable_breaks(rows)
  if breaks.is_empty() { return "  Unavoidable breaks: none\n" }
  var text = "  Unavoidable breaks:\n"
  for position in breaks {
    line = "    between {name(rows.photos[position - 1])} and {name(rows.photos[position])}\n"
    prove line == break_line(rows.photos, position)
    text.add(line)
  }

  text
}

fn layouts_section(rows: Rows, found: [Layout]) -> Text {
  proved require every layout in found {
    lays_out(layout.rows, rows, rows.photos.size) and layout.has_true_spread(rows)
  }

  claim result == true_layouts(rows.photos, rows.screen, cuts_of_each(found))

  var text = "  Most even layouts:\n"
  for index, layout in found {
    spec true_spread = spread_of(rows.photos, rows.screen, cuts_of(layout.rows))
    proof ratio.same_ratios_are_written_alike(layout.spread.exact(), true_spread, :half_up)
    spread = layout.spread.decimal(:half_up)
    line = "    {index + 1}. {layout.rows.size.with_noun("row", "rows")}, spread {spread} px\n"
    prove line == layout_line(index + 1, layout.rows.size, spread)
    text.add(line)
    text.add(row_lines(rows, layout))
  }

  text
}

fn row_lines(rows: Rows, layout: Layout) -> Text {
  proved require lays_out(layout.rows, rows, rows.photos.size)
  claim result == true_rows(rows.photos, rows.screen, cuts_of(layout.rows))

  var text = ""
  for at, row in layout.rows {
    invariant text == true_rows(rows.photos, rows.screen, cuts_of(layout.rows[..at]))

    proof evenness.row_follows_its_cuts(layout.rows, rows, rows.photos.size, at)
    proof height_is_written_truly(row, rows.photos, rows.screen, :half_up)
    names = rows.photos[row.start..row.end].map(name).join(" ")
    line = "      {row.height.decimal(:half_up).pad_start(7)} px  {names}{mark(rows, row)}\n"
    prove line == row_line(rows.photos, rows.screen, row.start, row.end)
    text.add(line)
  }

  text
}

fn mark(rows: Rows, row: Row) -> Str {
  proved require row.has_true_height(rows.photos, rows.screen)
  claim result == true_mark(rows.photos, rows.screen, row.start, row.end)

  if rows.is_set_apart(row) { return "  (alone)" }
  if row.is_fallback(rows.photos, rows.screen) { "  (fallback)" } else { "" }
}

fn blame_section(spans: Spans, blamed: [Stretch]) -> Text {
  claim result == blamed.flat_map(stretch => stretch_section(spans, stretch).bytes)

  var text = ""
  for stretch in blamed { text.add(stretch_section(spans, stretch)) }
  text
}

fn stretch_section(spans: Spans, stretch: Stretch) -> Text {
  claim result
    == stretch_line(spans.photos, stretch.start, stretch.end)
      + rules_line(spans.photos, stretch)
      + true_dead_end(
        spans.photos,
        spans.screen,
        stretch.dead_end,
        refusals(spans, stretch.dead_end),
      )

  Stretch { start, dead_end, end } = stretch
  numbers = if end == start + 1 { "photo {end}" } else { "photos {start + 1}-{end}" }
  line = "  No valid rows can cover {span(spans.photos, start, end)} ({numbers})\n"
  line + rules_line(spans.photos, stretch) + dead_end_lines(spans, dead_end)
}

fn rules_line(photos: [Photo], stretch: Stretch) -> Text {
  rules = rules_near(photos, stretch)
  if rules.is_empty() { "" } else { "    Rules in or beside it: {rules.join("; ")}\n" }
}

// The rules that name a photo of the stretch, or the one on either side of it.
fn rules_near(photos: [Photo], stretch: Stretch) -> List<Text> {
  var rules = List<Text>()
  for at in max(stretch.start - 2, 0)..min(stretch.end + 1, photos.size) {
    if photos[at].is_alone and at >= stretch.start - 1 { rules.push("alone {name(photos[at])}") }
    if photos[at].is_paired_with_next and at + 1 < photos.size { rules.push(pair(photos, at)) }
  }

  rules
}

fn dead_end_lines(spans: Spans, dead_end: Size) -> Text {
  claim result == true_dead_end(spans.photos, spans.screen, dead_end, refusals(spans, dead_end))

  shown = refusals(spans, dead_end)
  var text = "    No row can start at {name(spans.photos[dead_end])}:\n"
  for refusal in shown {
    Refusal { row, reason } = refusal
    line = "      {span(spans.photos, row.start, row.end)} {explain(spans, row, reason)}\n"
    prove line == refusal_line(spans.photos, spans.screen, dead_end, row.end, reason)
    text.add(line)
  }

  text
}

type Refusal { row: Row, reason: Fault }

spec fn Refusal.is_true(self, spans: Spans, start: Int) -> Bool {
  @row.start == start
    and @row.start < @row.end <= spans.photos.size
    and @row.has_true_height(spans.photos, spans.screen)
    and @reason.is_true_of(spans.photos, spans.screen, start, @row.end)
}

// Returns what's wrong with the rows that start at a dead end. Of a run with the same fault, it has
// only the one that comes closest to being valid.
fn refusals(spans: Spans, dead_end: Size) -> List<Refusal> {
  claim not result.is_empty()
  claim every refusal in result { refusal.is_true(spans, dead_end) }

  // No row is left unexplained: however long it is, it has one of the faults that are shown.
  claim every end in dead_end + 1..=spans.photos.size {
    any refusal in result {
      refusal.reason.is_true_of(spans.photos, spans.screen, dead_end, end)
    }
  }

  var found = List<Refusal>()
  for at, row in candidates(spans.photos, spans.screen, dead_end) {
    invariant every end in dead_end + 1..=spans.photos.size {
      if end <= dead_end + at
          or (at > 0
            and validity.is_hopeless(spans.photos, spans.screen, dead_end, dead_end + at)) {
        any refusal in found {
          refusal.reason.is_true_of(spans.photos, spans.screen, dead_end, end)
        }
      }
    }

    // Only a lone row is followed by another when it's too short. That may explain the rest too.
    if found.last()?.reason == :too_short and row.is_short(spans.photos, spans.screen) {
      prove every end in row.end..=spans.photos.size {
        validity.is_too_short(spans.photos, spans.screen, dead_end, end)
      } by {
        stays_too_short(spans.photos, spans.screen, dead_end, row.end, end)
      }

      break
    }

    reason =
      fault(spans.photos, spans.screen, row) else panic("an allowed row starts at a dead end")
    if found.last()?.reason != reason {
      found.push(Refusal { row, reason })
    } else if reason is :too_tall {
      found[found.size - 1].row = row
    }
  }

  found
}

// Heights are rounded away from the limit, so that a near miss never looks like a fit.
fn explain(spans: Spans, row: Row, reason: Fault) -> Text {
  proved require row.has_true_height(spans.photos, spans.screen)
  claim result == true_reason(spans.photos, spans.screen, row.start, row.end, reason)

  photos = spans.photos
  proof height_is_written_truly(row, photos, spans.screen, :up)
  proof height_is_written_truly(row, photos, spans.screen, :down)
  proof height_has_true_sign(row, photos, spans.screen)
  match reason {
    :splits_pair(first) => "would split the {pair(photos, first)}"
    :crowds(loner) => "wouldn't leave {name(photos[loner])} alone"
    :too_tall => {
      ending = if row.end == photos.size { ", and no photos are left to add" } else { "" }
      "would be too tall, at {row.height.decimal(:up)} px{ending}"
    }
    :too_short if row.height.is_above(0) => "would be too short, at {row.height.decimal(:down)} px"
    :too_short => "would have no room beside the gaps"
  }
}

fn pair(photos: [Photo], first: Size) -> Text {
  "pair {name(photos[first])} {name(photos[first + 1])}"
}

fn span(photos: [Photo], start: Size, end: Size) -> Text {
  claim result == span_words(photos, start, end)

  if end == start + 1 { return name(photos[start]) }
  "{name(photos[start])} to {name(photos[end - 1])}"
}

fn name(photo: Photo) -> Text { quoting.quoted(photo.name) }
