// What a report has to say, in terms of the true count, breaks, heights and stretches. None of this
// runs. It shares `name` with the code, so how a name is quoted is only tested.
part of report

spec fn true_heading(photos: [Photo], screen: Screen) -> List<u8> {
  opaque

  count = all_layouts(photos, screen).size
  if count == 0 { return heading_line(screen, "no layout") }
  heading_line(screen, decimal_with_commas(count) + if count == 1 { " layout" } else { " layouts" })
}

spec fn heading_line(screen: Screen, verdict: [u8]) -> List<u8> {
  opaque

  gap = if screen.gap == 0 { "" } else { ", gap {screen.gap} px" }
  "Screen {screen.width} px (rows {screen.rows.min}-{screen.rows.max} px".bytes
    + gap
    + range_words("alone", screen.alone)
    + range_words("fallback", screen.fallback)
    + "): "
    + verdict
    + "\n"
}

spec fn range_words(option: Str, heights: Heights?) -> List<u8> {
  opaque

  range = heights else return []
  ", ".bytes + option + " " + signed_decimal(range.min) + "-" + signed_decimal(range.max) + " px"
}

spec fn true_fallbacks(photos: [Photo], screen: Screen) -> List<u8> {
  opaque

  count = validity.fallbacks_needed(photos, screen) else return []
  "  Fallback rows needed: ".bytes + signed_decimal(count) + "\n"
}

spec fn true_breaks(photos: [Photo], screen: Screen) -> List<u8> {
  opaque

  breaks = validity.unavoidable_positions(photos, screen, photos.size)
  if breaks.is_empty() { return "  Unavoidable breaks: none\n".bytes }
  "  Unavoidable breaks:\n".bytes + breaks.flat_map(position => break_line(photos, position))
}

spec fn break_line(photos: [Photo], position: Int) -> List<u8> {
  opaque
  "    between ".bytes + name_at(photos, position - 1) + " and " + name_at(photos, position) + "\n"
}

spec fn true_layouts(photos: [Photo], screen: Screen, listed: [List<Int>]) -> List<u8> {
  opaque

  cuts = listed.last() else return "  Most even layouts:\n".bytes
  true_layouts(photos, screen, listed[..listed.size - 1])
    + layout_line(listed.size, cuts.size - 1, spread_of(photos, screen, cuts).written(:half_up))
    + true_rows(photos, screen, cuts)
}

spec fn layout_line(number: Int, row_count: Int, spread: [u8]) -> List<u8> {
  opaque

  noun = if row_count == 1 { " row" } else { " rows" }
  "    ".bytes
    + signed_decimal(number)
    + ". "
    + decimal_with_commas(row_count)
    + noun
    + ", spread "
    + spread
    + " px\n"
}

spec fn true_rows(photos: [Photo], screen: Screen, cuts: [Int]) -> List<u8> {
  if cuts.size < 2 { return [] }
  true_rows(photos, screen, cuts[..cuts.size - 1])
    + row_line(photos, screen, cuts[cuts.size - 2], cuts[cuts.size - 1])
}

spec fn row_line(photos: [Photo], screen: Screen, start: Int, end: Int) -> List<u8> {
  opaque

  in_row = photos.slice(start, end) else return []
  height = row_height(photos, screen, start, end).written(:half_up)
  mark = true_mark(photos, screen, start, end)
  "      ".bytes + height.pad_start(7, ' ') + " px  " + in_row.map(name).join(" ") + mark + "\n"
}

spec fn true_mark(photos: [Photo], screen: Screen, start: Int, end: Int) -> List<u8> {
  opaque

  if validity.is_set_apart(photos, screen, start, end) { return "  (alone)".bytes }
  if validity.is_fallback_row(photos, screen, start, end) { return "  (fallback)".bytes }
  []
}

spec fn stretch_line(photos: [Photo], start: Int, end: Int) -> List<u8> {
  opaque

  first = signed_decimal(start + 1)
  numbers = if end - start == 1 {
    "photo ".bytes + first
  } else {
    "photos ".bytes + first + "-" + signed_decimal(end)
  }

  "  No valid rows can cover ".bytes + span_words(photos, start, end) + " (" + numbers + ")\n"
}

spec fn true_dead_end(
  photos: [Photo],
  screen: Screen,
  position: Int,
  shown: [Refusal],
) -> List<u8> {
  last =
    shown.last() else return "    No row can start at ".bytes + name_at(photos, position) + ":\n"
  true_dead_end(photos, screen, position, shown[..shown.size - 1])
    + refusal_line(photos, screen, position, last.row.end, last.reason)
}

spec fn refusal_line(
  photos: [Photo],
  screen: Screen,
  start: Int,
  end: Int,
  reason: Fault,
) -> List<u8> {
  opaque
  "      ".bytes
    + span_words(photos, start, end)
    + " "
    + true_reason(photos, screen, start, end, reason)
    + "\n"
}

spec fn true_reason(
  photos: [Photo],
  screen: Screen,
  start: Int,
  end: Int,
  reason: Fault,
) -> List<u8> {
  opaque

  height = row_height(photos, screen, start, end)
  match reason {
    :splits_pair(first) =>
      "would split the pair ".bytes + name_at(photos, first) + " " + name_at(photos, first + 1)
    :crowds(loner) => "wouldn't leave ".bytes + name_at(photos, loner) + " alone"
    :too_tall => {
      ending = if end == photos.size { " px, and no photos are left to add" } else { " px" }
      "would be too tall, at ".bytes + height.written(:up) + ending
    }
    :too_short if height.above <= 0 => "would have no room beside the gaps".bytes
    :too_short => "would be too short, at ".bytes + height.written(:down) + " px"
  }
}

spec fn span_words(photos: [Photo], start: Int, end: Int) -> List<u8> {
  opaque

  if end - start == 1 { return name_at(photos, start) }
  name_at(photos, start) + " to " + name_at(photos, end - 1)
}

spec fn name_at(photos: [Photo], index: Int) -> List<u8> {
  photo = photos.get(index) else return []
  name(photo).bytes
}
