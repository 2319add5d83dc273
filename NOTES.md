# Notes

## Open questions about the spec
None.

## Rules that must always hold
1. Every layout shows each of my photos once, in my order.
2. A row is allowed exactly when its true height is within its limits, even right on one, and it
   neither splits a pair nor puts anything beside a photo that needs a row alone. Its limits are
   `alone` for a lone photo's row, if the screen has that, or else `fallback`, or else `rows`.
3. The count is the exact number of valid layouts, however large.
4. A break is called unavoidable only when every valid layout has it, and no such break is missed.
5. The layouts that I'm shown are valid and different, and none that's left out is more even.
6. When there's no layout I'm shown a stretch that really can't be laid out, with any number of
   fallback rows, and is no longer than it has to be. Its reasons rule out every row from where it's
   stuck. When there is a layout, nothing is blamed.
7. The valid layouts are all of those that have only allowed rows, and the fewest fallback rows that
   the whole gallery can manage on that screen. A fallback row is one that's outside `rows`, and
   isn't a lone photo's.
8. If a screen has a layout without `fallback`, adding it changes neither the count, nor the
   unavoidable breaks, nor the layouts and their order. The report only gains the option in its
   heading, and `Fallback rows needed: 0`.
9. The row of a photo that I marked alone is never counted or shown as a fallback row.
10. On a screen with no `alone` that has no layout without its `fallback`, lone photos borrow that
    range. That changes neither the count, nor the unavoidable breaks, nor the exit code: they're what
    they would be if a lone photo's row outside `rows` were a fallback row.
11. `--top` changes only how many layouts are listed. A smaller one gives the start of the same list,
    with the same spreads and marks.
12. A name that has no control character can be copied from a report into my gallery, and names the
    same photo.
13. No allowed row is overlooked to save time or memory, however short it is.

## Other rules that a user would notice
- Each screen has its own layouts, and all of them keep the pairs together.
- The last row fills the page's width, like any other.
- "Most even" is the least difference between the tallest row and the shortest, so a layout of one
  row is perfectly even. Of two layouts with the same spread, the one with taller rows comes first,
  and then the one that breaks earlier.
- On a screen with `alone` or `fallback`, lone rows are left out of that tie on taller rows whenever
  they're left out of the spread. A layout with no other rows has spread 0.
- A heading gives just the options typed, in the order gap, alone, fallback, and leaves out a gap of 0.
- A screen with `fallback` and a layout says how many fallback rows it needs, with no commas, even if
  that's 0 and even with `--top 0`.
- A pair with other photos between them could never be side by side, so the gallery is refused.
- A pair can be named in either order, and pairs that share a photo all go in one row.
- A photo that's both in a pair and alone isn't a mistake in the file. It's reported as a stretch
  with no layout.
- A stretch is blamed if no run of allowed rows covers it, even with photos from either side. Every
  such stretch that has no shorter one inside it is shown, so two may overlap. None splits a pair.
- A stretch's reasons are for the rows from the furthest place in it that allowed rows can reach,
  up to the first row that no more photos could mend. Each row gets the first of these that applies:
  a photo isn't left alone, it's too short, it splits a pair, it's too tall. Of neighbors with the
  same reason, the closest miss is shown.
- "Too short" is the only reason for a lone photo if every longer row from it is too short as well.
  If one is high enough by its own limits, "wouldn't leave it alone" follows.
- A screen with no layout has no unavoidable breaks, and the gallery's two ends aren't breaks.
- A printed height without decimal places is exact. Others are rounded to two places: to the
  nearest with a half going up, or in a stretch's reasons, away from the limit that they miss.
- A fallback row's height is rounded to the nearest too, so one that's just over `rows 240-420` is
  shown as `420.00`, with its mark.
- Photos' names have to differ. A rule may come before the photos that it names, and may be repeated.
- Names are compared byte by byte, so a typed "é" doesn't find an "e" with a separate accent.
- A control character in a name, such as a tab, a direction mark or U+2028, is printed as U+FFFD.
- A shell's `$'…'` counts as quotes, so a backslash in it is an escape, as in C, and isn't refused.
- `--top` has no limit.
- Lines end with LF or CR LF. Any other line break inside a line, such as a lone CR, is refused, even
  in a comment or in quotes.
- A gallery needs a photo and a screen. Only a gap may be 0, and a number has to be below 2^63.
