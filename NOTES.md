# Notes

## Rules that must always hold
1. Every layout shows each of my photos once, in my order.
2. A row is allowed exactly when its true height is within its limits, even right on one, and it
   neither splits a pair nor puts anything beside a photo that needs a row alone. Its limits are
   `alone` for a lone row, if the screen has that, or else `fallback`, or else `rows`. No allowed row
   is overlooked to save time or memory, however short it is.
3. The valid layouts are all of those that have only allowed rows, and the fewest fallback rows that
   the whole gallery can manage on that screen. A fallback row is one that's outside `rows`. A lone
   row is never counted or shown as one.
4. The count is the exact number of valid layouts, however large.
5. A break is called unavoidable only when every valid layout has it, and no such break is missed.
6. The layouts that I'm shown are valid and different, and none that's left out is more even. `--top`
   changes only how many there are: a smaller one gives the start of the same list, with the same
   spreads and marks.
7. When there's no layout I'm shown a stretch that really can't be laid out, with any number of
   fallback rows, and is no longer than it has to be. Its reasons rule out every row from where it's
   stuck. When there is a layout, nothing is blamed.
8. If a screen has a layout without `fallback`, adding it changes neither the count, nor the
   unavoidable breaks, nor the layouts and their order. The report only gains the option in its
   heading, and `Fallback rows needed: 0`.
9. A name that has no control character can be copied from a report into my gallery, and names the
   same photo.

## Other rules that a user would notice

### The gallery file
- A gallery needs a photo and a screen. Only a gap may be 0, and a number has to be below 2^63.
- Lines end with LF or CR LF. Any other line break inside a line, such as a lone CR, is refused, even
  in a comment or in quotes.
- Photos' names have to differ. They're compared byte by byte, so a typed "é" doesn't find an "e"
  with a separate accent.
- A shell's `$'…'` counts as quotes, so a backslash in it is an escape, as in C, and isn't refused.
- A rule may come before the photos that it names, and may be repeated.
- A pair can be named in either order, and pairs that share a photo all go in one row. A pair with
  other photos between them could never be side by side, so the gallery is refused.
- A photo that's both in a pair and alone isn't a mistake in the file. It's reported as a stretch
  with no layout.

### The report
- A heading gives just the options typed, in the order gap, alone, fallback, and leaves out a gap of 0.
- A screen with `fallback` and a layout says how many fallback rows it needs, with no commas, even if
  that's 0 and even with `--top 0`.
- The gallery's two ends aren't breaks, and a screen with no layout has no unavoidable breaks.
- Of two layouts with the same spread, the one with taller rows comes first, and then the one that
  breaks earlier. A row that's left out of the spread is left out of the tie on taller rows too. If
  only one row counts, or none, the spread is 0.
- A printed height without decimal places is exact. Others are rounded to two places: to the nearest
  with a half going up, or in a stretch's reasons, away from the limit that they miss. So a fallback
  row that's just over `rows 240-420` is shown as `420.00`, with its mark.
- A control character in a name, such as a tab, a direction mark or U+2028, is printed as U+FFFD.

### A screen with no layout
- Every stretch that can't be laid out, and has no shorter one inside it, is shown, so two may
  overlap. None splits a pair.
- A stretch's reasons are for the rows from the furthest place in it that allowed rows can reach,
  up to the first row that no more photos could mend. Each row gets the first of these that applies:
  a photo isn't left alone, it's too short, it splits a pair, it's too tall. Of neighbors with the
  same reason, the closest miss is shown.
- "Too short" is the only reason for a lone photo if every longer row from it is too short as well.
  If one is high enough by its own limits, "wouldn't leave it alone" follows.
