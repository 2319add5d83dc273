# Photo Row Breaks

`rowbreaks` counts the ways that photos in a fixed order can break into full-width, uncropped rows.
Each screen has its own layouts, whose last row fills the page like any other. For each, it shows the
unavoidable breaks and the most even layouts, or else the photos that no run of rows can cover.

    stet build -o tmp/rowbreaks
    tmp/rowbreaks --top 2 examples/coast.txt

```
Screen 1200 px (rows 200-420 px, gap 8 px): 3 layouts
  Unavoidable breaks:
    between 'old pier' and bay
    between bay and low-tide
  Most even layouts:
    1. 4 rows, spread 104 px
       322.91 px  dunes gull 'old pier'
          400 px  bay
          296 px  low-tide high-tide shell
       313.41 px  lighthouse boats dusk
    2. 4 rows, spread 148 px
       322.91 px  dunes gull 'old pier'
          400 px  bay
          252 px  low-tide high-tide shell lighthouse
       383.14 px  boats dusk

Screen 390 px (rows 130-400 px, gap 4 px): no layout
  No valid rows can cover low-tide to high-tide (photos 5-6)
    Rules in or beside it: alone bay; pair low-tide high-tide
    No row can start at low-tide:
      low-tide would split the pair low-tide high-tide
      low-tide to high-tide would be too short, at 128.66 px
```

A layout's *spread* is its tallest row minus its shortest, and the least comes first. `--top N`
lists N layouts for each screen, or 3 if you leave it out. Name `-` to read standard input.

The exit code is 0 if every screen has a layout, 1 if some screen has none, 2 for a mistake in the
gallery or the command line, and 3 if the output couldn't be written. A closed pipe ends it quietly
with 141.

## The gallery file

| Line | Meaning |
|-|-|
| `screen 1200 rows 200-420 gap 8` | A page 1200 px wide, whose rows may be 200 to 420 px high, with 8 px between neighbors. The gap is optional, and so are `alone` and `fallback`, below. |
| `photo dunes 6000x4000` | The next photo's name, width and height. Only its shape matters, so `3x2` would do. |
| `pair low-tide high-tide` | These two neighbors share a row. |
| `alone bay` | This photo has a row to itself. |

Numbers are whole pixels. `#` starts a comment. Quote a name that has spaces, quotes or backslashes
as you would in a shell. A Windows name goes in single quotes, as in `'C:\pics\a.jpg'`, and a report
prints it that way too. Outside quotes and comments, a backslash is refused if it comes before an ASCII
letter, a digit, `_` or any character outside ASCII. Before anything else it's an escape, as in
`old\ pier`.

### Lone rows and fallback rows

    screen 1440 rows 240-420 gap 8 alone 400-1000 fallback 180-620

After `rows`, any of `gap`, `alone` and `fallback` may follow, in any order and each once at most.
Every range includes both its ends.

**`alone`** gives the row of a photo that's marked alone its own limits, in place of all the others.
That row is shown with `(alone)`, and is left out of the spread. With neither this option nor
`fallback`, it's a row like any other.

**`fallback`** lets any other row be outside `rows`, if it's within this range, which has to include
the whole of `rows`. Such a row is shown with `(fallback)`, and counts in the spread. The valid
layouts are just those with the fewest fallback rows that the gallery can manage, so the count, the
unavoidable breaks and the most even layouts are all about those. A screen that needs some still has
a layout, for the exit code. With no layout even so, a row is too tall or too short by this range.

**With `fallback` and no `alone`,** a photo that's marked alone borrows the fallback range as its
limits. Its row isn't a fallback row, is shown with `(alone)`, and is left out of the spread and of
the tie that prefers taller rows. A photo that only happens to fill a row is treated as any other row.

If such a screen has a layout without `fallback`, nothing is borrowed. Its report is the one without
`fallback`, but for the heading and `Fallback rows needed: 0`, so lone rows count in the spread, and
have no mark. Give the screen `alone` to leave them out even then.

With `screen 390 rows 130-400 gap 4 alone 100-600 fallback 120-500`, the second report above begins:

```
Screen 390 px (rows 130-400 px, gap 4 px, alone 100-600 px, fallback 120-500 px): 4 layouts
  Fallback rows needed: 1
  Unavoidable breaks:
    between 'old pier' and bay
    between bay and low-tide
    between high-tide and shell
    between boats and dusk
  Most even layouts:
    1. 7 rows, spread 163.83 px
          260 px  dunes
       178.15 px  gull 'old pier'
          130 px  bay  (alone)
       128.67 px  low-tide high-tide  (fallback)
       231.60 px  shell lighthouse
       292.50 px  boats
       219.38 px  dusk
```

## What's proved

These hold for every gallery and every screen. The numbers are those of the rules in NOTES.md.

**Reading the file** (src/file_meaning.stet has the definitions). If a file is accepted, its photos
and screens are the ones that its lines give, in order. A screen has its line's numbers and options,
and each fallback range includes its `rows`. A photo has its size's shape, and nothing else of that size
is kept. It's alone, or is paired with the next, exactly when some line says so.

**The answers** (src/validity.stet has the definitions, and src/guarantees.stet proves whole rules).
1. Each layout that's listed has every photo once, in order.
2. A row is allowed exactly when its true height is within its limits or on one, it splits no pair,
   and it puts nothing beside a photo that needs a row alone. Its limits are `alone` where that
   applies, or else `fallback`, or else `rows`. None is overlooked, however short it is.
3. A layout is valid if and only if its rows are all allowed, and no other such layout has fewer
   fallback rows. The number that's said to be needed is the number that each valid layout has. An
   allowed row that has a photo marked alone is never a fallback row, and the same layouts would be
   valid if a borrowing row outside `rows` were one.
4. The count is the number of different valid layouts.
5. Where there's a layout, a break is called unavoidable if and only if every valid layout has it.
6. As many layouts are listed as were asked for and exist. They're valid and all different, the most
   even come first, and none that's left out has a smaller spread. Ties go as NOTES.md says.
7. Photos are blamed if and only if there's no layout, with any number of fallback rows. A stretch is
   blamed exactly when no run of allowed rows covers it, and that's true of no shorter stretch inside
   it. Stretches keep pairs whole. "No row can start at" names the furthest photo in the stretch that
   allowed rows can get to. Each reason is true of its row, and every row from that photo, however
   long, fails for one of the reasons that are given.
8. If a screen has a layout without `fallback`, adding it changes neither the count, nor the
   unavoidable breaks, nor which layouts are listed and in what order.

**The report** (src/wording.stet). It prints just that count, that number of fallback rows, and those
breaks, layouts, stretches and reasons. Each height and spread is the true one, rounded as NOTES.md
says. Just the fallback rows are marked `(fallback)`. Unless writing fails, every screen's report is
printed, in order. A screen's report with a smaller `--top` is the start of the one with a larger
(rule 6).

**Lone photos** (src/borrowing.stet). On a screen with `alone` or `fallback`, just the rows of photos
that are marked alone show `(alone)`, and they're left out of the spread and of the tie on taller rows.
The one exception is a screen with no `alone` that has a layout without its `fallback`. There they
have no mark and count like any other row, so the first layout may not be the one whose other rows are
most even.

The proofs are about runs that finish. It isn't proved that the program always finishes without a
panic. They rely on the claims of Stet's own libraries, such as its sort and its big integers.

## What's only tested

- That a well-formed file is accepted, and how it's split into lines and words, with their quotes
  and comments, and which backslashes are refused.
- How a photo's name is spelled and quoted in the report, and that it reads back the same (rule 9).
- The line "Rules in or beside it", and which row and reason are shown where several would do.
- The command line, handing the file and `--top` on to the proved parts, and the exit codes 0, 1
  and 2.

For those, drawn files of up to 12 photos and 4 screens, with chained, repeated and shuffled rules
and with options in any order, go through the whole command. All that it prints, and its exit code,
are compared with a model that tries every way of cutting a gallery. Single reports are compared with
it for up to 30 photos, with sides and screens of up to 2^63 - 1 px.

That a file with a mistake is refused, such as one with a pair that isn't side by side, is tested by
examples, with each message. Drawn lines of quotes and backslashes are tried too, and every character
is printed in a name and read back. A script tests exit code 3, by writing to a full device. Time and
memory are tested on a few large galleries.

## What's checked at run time

The search for even layouts checks that there's a photo, which the parser is proved to supply. Each
fraction checks that its two numbers take less than 8 TB, which the proof of sorting needs.

## Size

There's no limit on the number of photos. These figures are for one screen, and for photos that are
nearly all cropped differently. Only a photo's shape matters, for time and memory too.

A range that allows very short rows costs little in itself, since only the rows that may be in a
layout are measured.

| Gallery | Time | Memory |
|-|-|-|
| 10,000 photos on `screen 1920 rows 150-400 gap 8` | 0.1 s | 20 MB |
| 100,000 on that screen | 1.5 s | 230 MB |
| 10,000 on `screen 3840 rows 240-420 fallback 1-4500`, where no valid layout has a long row | 0.4 s | 20 MB |
| 100,000 on that screen | 7 s | 210 MB |
| 3,000 with a slip in their rules, on `screen 1440 rows 240-420 fallback 1-3000` | under 0.1 s | 20 MB |

**Where the valid layouts can have rows of hundreds of photos,** every such row is measured exactly and
kept, which can use up all of the memory.

| Gallery | Time | Memory |
|-|-|-|
| 2,500 squares of any sizes on `screen 1920 rows 1-420` | 3 s | 0.7 GB |
| 2,500 cropped photos on that screen | 12 s | 5 GB |
| 1,000 on `screen 3840 rows 1-10000` | 2 s | 0.7 GB |
| 2,000 on that screen | 9 s | 3.7 GB |
| 10,000 with a 30x1 in the middle, on `screen 3840 rows 240-420 fallback 1-4500` | 16 s | 13 GB |
| 10,000 on `screen 3840 rows 300-310 fallback 1-4500` | 29 s | 18 GB |

In the last two, a fallback row is needed, and is free to take in thousands of its neighbors. With
`fallback 100-4500` it can't, and each takes 0.1 s.

If even a row of thousands of photos is too tall, explaining that for each of them takes a while: 6 s
for 3,000 photos on `screen 3840 rows 1-1`.

**A huge `--top`** is costly too, since a screen's report is built in memory before it's printed.
`--top 1000000` takes 6 s and 1.6 GB for 60 photos. `--top 0` shows how many layouts there are.
