// The report that README.md and NOTES.md call for, worked out from the model alone.
import big { Integer }
import ./model { Ratio, Sample, whole }

// `names` has each photo's name as it should be printed.
type Named { sample: Sample, names: List<Text> }

pub fn expected_report(sample: Sample, names: [Text], top: Int) -> Text {
  named = Named { sample, names }
  count = sample.layouts().size
  var lines: List<Text> = [heading(sample, count)]
  if sample.screen.fallback is not none and sample.layouts().first() is some(cuts) {
    lines.push("  Fallback rows needed: {sample.fallback_count(cuts)}")
  }

  if count > 0 { lines.append(named.break_lines()) }
  if count > 0 and top > 0 {
    lines.append(Named { sample: sample.as_listed(), names }.layout_lines(top))
  }

  for (start, end) in sample.blocked_stretches() { lines.append(named.stretch_lines(start, end)) }
  lines.join("\n") + "\n"
}

fn heading(sample: Sample, count: Int) -> Text {
  screen = sample.screen
  var text = "Screen {screen.width} px (rows {screen.rows.min}-{screen.rows.max} px"
  if screen.gap != 0 { text.add(", gap {screen.gap} px") }
  if screen.alone is some(range) { text.add(", alone {range.min}-{range.max} px") }
  if screen.fallback is some(range) { text.add(", fallback {range.min}-{range.max} px") }
  match count {
    0 => "{text}): no layout"
    1 => "{text}): 1 layout"
    2..=999 => "{text}): {count} layouts"
    else => "{text}): {count / 1000},{(count % 1000).zero_pad(3)} layouts"
  }
}

fn Named.break_lines(self) -> List<Text> {
  layouts = @sample.layouts()
  var lines: List<Text> = ["  Unavoidable breaks:"]
  for at in 1..@names.size {
    if layouts.all(cuts => cuts.has(at)) {
      lines.push("    between {@names[at - 1]} and {@names[at]}")
    }
  }

  if lines.size == 1 { lines[0].add(" none") }
  lines
}

fn Named.layout_lines(self, top: Int) -> List<Text> {
  var lines: List<Text> = ["  Most even layouts:"]
  all = @sample.layouts_by_evenness()
  for index, layout in all.first_items(top) {
    cuts = layout.cuts
    rows = if cuts.size == 2 { "1 row" } else { "{cuts.size - 1} rows" }
    lines.push("    {index + 1}. {rows}, spread {printed(layout.spread, :nearest)} px")
    for i in 1..cuts.size {
      height = printed(@sample.height(cuts[i - 1], cuts[i]), :nearest)
      lines.push("      {height.pad_start(7)} px  {@names[cuts[i - 1]..cuts[i]].join(" ")}")
      if @sample.is_lone(cuts[i - 1], cuts[i]) { lines[lines.size - 1].add("  (alone)") }
      if @sample.is_fallback(cuts[i - 1], cuts[i]) { lines[lines.size - 1].add("  (fallback)") }
    }
  }

  lines
}

fn Named.stretch_lines(self, start: Int, end: Int) -> List<Text> {
  numbers = if end - start == 1 { "photo {start + 1}" } else { "photos {start + 1}-{end}" }
  var lines: List<Text> = ["  No valid rows can cover {@span(start, end)} ({numbers})"]
  rules = @rules_naming(start - 1, end)
  if not rules.is_empty() { lines.push("    Rules in or beside it: {rules.join("; ")}") }

  var dead_end = start
  for from in 0..=start {
    for to in start..end {
      if not @sample.cuttings(from, to).is_empty() { dead_end = max(dead_end, to) }
    }
  }

  lines.push("    No row can start at {@names[dead_end]}:")
  lines + @reason_lines(dead_end)
}

// The rules that name any of the photos `first..=last`.
fn Named.rules_naming(self, first: Int, last: Int) -> List<Text> {
  var rules = List<Text>()
  for at, photo in @sample.photos {
    if photo.is_alone and first <= at <= last { rules.push("alone {@names[at]}") }
    if @sample.splits_pair(at + 1) and (first <= at <= last or first <= at + 1 <= last) {
      rules.push("pair {@names[at]} {@names[at + 1]}")
    }
  }

  rules
}

fn Named.reason_lines(self, start: Int) -> List<Text> {
  var lines = List<Text>(), previous = ""
  heights = @sample.heights_from(start)
  are_short = List.filled_by(heights.size, extra => {
    heights[extra].is_less(whole(@sample.limits(start, start + 1 + extra).min))
  })

  for extra, height in heights {
    end = start + 1 + extra
    (fault, detail) = @reason(start, end, height)
    line = "      {@span(start, end)} {fault}{detail}"
    if fault != previous {
      lines.push(line)
    } else if fault == "would be too tall" {
      lines[lines.size - 1] = line
    }

    previous = fault
    if not are_short[extra..].has(false) { break }
  }

  lines
}

// What's wrong with a row, and the detail that follows that.
fn Named.reason(self, start: Int, end: Int, height: Ratio) -> (Text, Text) {
  for at in start..end {
    if @sample.photos[at].is_alone and end - start > 1 {
      return ("wouldn't leave {@names[at]} alone", "")
    }
  }

  if not whole(0).is_less(height) { return ("would have no room beside the gaps", "") }
  if height.is_less(whole(@sample.limits(start, end).min)) {
    return ("would be too short", ", at {printed(height, :down)} px")
  }

  if @sample.splits_pair(end) {
    return ("would split the pair {@names[end - 1]} {@names[end]}", "")
  }

  if whole(@sample.limits(start, end).max).is_less(height) {
    ending = if end < @names.size { "" } else { ", and no photos are left to add" }
    return ("would be too tall", ", at {printed(height, :up)} px{ending}")
  }

  ("is valid", "")
}

fn Named.span(self, start: Int, end: Int) -> Text {
  if end - start == 1 { @names[start] } else { "{@names[start]} to {@names[end - 1]}" }
}

type Rounding = down | nearest | up

fn printed(number: Ratio, rounding: Rounding) -> Text {
  division = divide(number.above.mul_int(100), number.below)
  is_exact = division.remainder.is_zero()
  goes_up = match rounding {
    :down => false
    :nearest => division.remainder.mul_int(2).compare(number.below) >= 0
    :up => not is_exact
  }

  units = divide(division.quotient.add_int(Int(goes_up)), Integer.from_int(100))
  if is_exact and units.remainder.is_zero() { return units.quotient.decimal() }
  "{units.quotient.decimal()}.{units.remainder.decimal().pad_start(2, '0')}"
}

fn divide(dividend: Integer, divisor: Integer) -> big.Division {
  dividend.div_rem_floor(divisor) else panic("the model divided by 0")
}
