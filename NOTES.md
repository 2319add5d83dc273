# Notes

## Open questions about the spec
- **Does "on every screen" ask for the same breaks on all of them?** Taken as no. Each screen has
  its own layouts, and all of them keep the pairs together.
- **What is "most even"?** Taken as the least difference between the tallest row and the shortest.
  So a layout of one row is perfectly even.
- **May a pair have other photos between them?** Taken as no. The order is fixed, so they could
  never be side by side, and the gallery is refused.
- **May the last row fall short of the page's width?** Taken as no. It's a row like any other.
- **Should names that look alike count as the same?** Taken as no. Names are compared byte by byte,
  so a rule with a typed "é" doesn't find a photo whose name has "e" and a separate accent, as a
  Mac's file names may, and the gallery is refused. They could be compared in a normal form instead.
- **Should a name with a control character be refused, or printed with an escape?** Taken as neither.
  A control character, such as a tab or a direction mark, is printed as U+FFFD, so two names may look
  the same in a report, and neither can be pasted into a rule.
- **Should `--top` have a limit?** Taken as no. So asking for every layout of a gallery that has
  billions runs out of memory, and prints nothing for that screen.

## Rules that must always hold
1. Every layout shows each of my photos once, in my order.
2. A row is accepted exactly when its true height is within my limits, even right on one, and it
   neither splits a pair nor puts anything beside a photo that needs a row alone.
3. The count is the exact number of valid layouts, however large.
4. A break is called unavoidable only when every valid layout has it, and no such break is missed.
5. The layouts that I'm shown are valid and different, and none that's left out is more even.
6. When there's no layout I'm shown a stretch that really can't be laid out, and is no longer than
   it has to be. Its reasons rule out every row from where it's stuck. When there is a layout,
   nothing is blamed.

## Other rules that a user would notice
- Of two layouts with the same spread, the one with taller rows comes first, and then the one that
  breaks earlier.
- A photo that needs a row alone still has to meet the height limits.
- A pair can be named in either order, and pairs that share a photo all go in one row.
- A photo that's both in a pair and alone isn't a mistake in the file. It's reported as a stretch
  with no layout.
- A stretch is blamed if no run of valid rows covers it, even with photos from either side. Every
  such stretch that has no shorter one inside it is shown, so two may overlap. None splits a pair.
- A stretch's reasons are for the rows from the furthest place in it that valid rows can reach, up
  to the first row that no more photos could mend. Each row gets the first of these that applies: a
  photo isn't left alone, it's too short, it splits a pair, it's too tall. Of neighbors with the same
  reason, the closest miss is shown.
- A screen with no layout has no unavoidable breaks, and the gallery's two ends aren't breaks.
- A printed height without decimal places is exact. Others are rounded to two places: to the
  nearest with a half going up, or away from the limit that they miss.
- Photos' names have to differ. A rule may come before the photos that it names, and may be repeated.
- Lines end with LF or CR LF. Any other line break inside a line, such as a lone CR, is refused, even
  in a comment or in quotes.
- A gallery needs a photo and a screen. Only a gap may be 0, and a number has to be below 2^63.
