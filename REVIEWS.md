# Reviews

## 2027-01-08, at 0095413

One bug, about time. No wrong answer was found.

### What was tried
- 6,000 random galleries of up to 12 photos, with 3 screens each, against a new brute-force model with
  exact fractions. Counts, fallback rows, breaks, listed layouts, marks, blamed stretches and exit
  codes all agreed, given the README's exception to borrowing. Reasons were only read by hand.
- The given cases and the README's examples. All match, but for the one that turns.jsonl replaces.
- Odd text: `#`, quotes, backslashes, other scripts and control characters in names, odd line ends, a
  second byte order mark, bad UTF-8, and numbers at 2^63. Also bad arguments, a link, a folder, an
  empty file, a full or closed output, and a report piped back in.
- About 70 large runs, of up to 100,000 photos: identical, nearly identical, sorted, repeating and
  random shapes, with pairs, lone photos, long rows and a large `--top`.

### Bug: a fallback range from 1 px takes minutes on a wide screen, even if it isn't needed
Input, which has the cropped photos of test/large.sh:

    { echo "screen 3840 rows 240-420 alone 400-1000 fallback 1-3000"
      awk 'BEGIN { for (i = 1; i <= 10000; i++)
        printf "photo p%d %dx%d\n", i, 3000 + i * 7919 % 3001, 3200 + i * 613 % 997 }'
    } > gallery

**Right:** a report in seconds. README.md says that for 10,000 photos, a range "that goes down to 1 px
with no gap takes about 10 s". The ticket that added the options asked for "a few seconds at most".
Typing 1 is the plain way to say "as short as it takes".

**What it did:** took 112 s to print a report with `Fallback rows needed: 0`. With `fallback 100-3000`,
the same report takes 0.4 s. It takes 66 s at 2560 px, 43 s at 1920 and 32 s at 1440. Uncropped 3x2 and
2x3 photos take 45 s at 3840 px, and meet the README's 10 s at 1440. With `gap 8` it takes 7 s, and
with 1,000 photos 1 s.

### For the owner to decide
README.md or NOTES.md names each of these, so they aren't counted as bugs.

1. **Lone photos often stay in the spread, which the last ticket asked to end.** This is the open
   question in NOTES.md: the ticket conflicts with rule 8, and rule 8 was kept. Take the ticket's own
   `screen 1440 rows 240-420 gap 8 fallback 180-1000`, a lone 4x1, and then 1x1, 3x2, 3x2, 3x2, 1x1, 1x1,
   4x3, 1x1 and 4x3. The first layout's other rows are 356, 406.86 and 388.36 px. One with 257.45 and
   248.47 px comes second, with "spread 111.53 px" where the ticket would give 8.98. The only sign is that
   `(alone)` is missing. It isn't rare: on that screen, with a lone 4x1 and 5 to 30 common shapes, it
   happened in 427 of 1,000 random galleries, and in 327 it changed the first layout. It can't happen if
   a lone photo is outside `rows`, as the ticket's 3x2 is. Should rule 8 give way?
2. **So one layout's spread can depend on `--top`.** Take `screen 1200 rows 200-600 fallback 100-900`, a
   lone 4x1, a 3x2 and five squares. The first layout has "spread 57.14 px" and `(alone)` with `--top 1`.
   The same layout has "spread 100 px" and no mark with `--top 3`.
3. **Memory can run out, with no warning.** With `screen 1440 rows 240-420 fallback 1-3000`, 3,000 of the
   photos above, `pair p1 p2` and `alone p1`, it takes 2.6 GB and 11 s to blame those two. With
   `fallback 100-3000` it takes 14 MB. `screen 3840 rows 1-10000` takes 3.9 GB for 2,000 photos, and
   `--top 1000000` takes 1.7 GB for 60.
4. **A name can be printed differently from how it was typed.** An unquoted `C:\pics\a.jpg` is accepted
   as `C:picsa.jpg`, as in a shell. Two names that differ only in a control character print alike.

## 2027-01-08, at 58adeed

One small bug, about time. No wrong answer was found. The code hasn't changed since the review
above, so its bug and its four points still stand.

### What was tried
- The reasons, which that review only read by hand. 3,718 random galleries of up to 60 photos, with 3
  screens each, went against a new model of the whole report. Every byte and exit code agreed. About
  9,000 screens had no layout, with 100,000 blamed stretches, their rules, reasons and rounding. Some
  galleries had gaps wider than the page, or shapes that differ only in the 18th digit.
- 20,000 damaged copies of a gallery: cut short, with a line repeated, or with stray quotes, escapes
  and digits. None panicked, and each refusal was one line, with no report. Also apostrophes, Unicode
  spaces, and photos named `to`, `alone` and `(alone)`.
- A named pipe, `<(…)`, non-blocking pipes, a writer and a reader that stall for 70 s, closed standard
  streams, a file name that isn't UTF-8, and a report appended to its own gallery.
- 1,200 galleries of 3,000 to 10,000 photos, shaped to slow the search for even layouts, with rows of
  20 px or more. The slowest took 9 s. Also 3,521 screens in one file (39 s, 14 MB), a million photos
  (47 s, 2.2 GB), `--top 10000`, and photos of one shape in many sizes, which found the bug.

### Bug: photos of one shape in many sizes take minutes, if rows may be of any length
Input, which is 2,500 square crops:

    { echo "screen 1920 rows 1-420"
      awk 'BEGIN { for (i = 1; i <= 2500; i++) {
        side = 3000 + i * 7919 % 3001; printf "photo p%d %dx%d\n", i, side, side } }'
    } > gallery

**Right:** a report in seconds. README.md says of a photo that "only its shape matters". With every
size written as `1x1`, the very same report takes 8 s and 0.7 GB. The cropped photos of test/large.sh,
whose shapes differ, take 20 s.

**What it did:** took 140 s and 3.4 GB. 2,000 of them take 81 s. 1,000 take 8 s, where README.md gives
about 3 s for 1,000 cropped photos in rows of any length. It needs very long rows, so few will meet it:
with `gap 8` it takes 3 s, and with `rows 20-420` half a second. Unlike the first review's bug, it
needs no `fallback`.

### For the owner to decide
1. **A fallback row can look as if it's within `rows`.** On `screen 1440 rows 240-420 fallback 180-1000`,
   a 6000x4000 and a 5020x2603 give `420.00 px  a b  (fallback)`. The mark is right, since the row is
   just over 420. NOTES.md says that heights are rounded to the nearest "or away from the limit that
   they miss", but only the reasons for no layout are rounded away. The given cases also round a
   fallback row to the nearest, so this isn't counted as a bug.
