# Photo Row Breaks

You want to show your photos in a fixed order, in rows that fill the width of the page, with nothing
cropped. Some belong side by side, some need a row to themselves, and no row should be too tall or
too short, on a laptop or on a phone. Where should the rows break?

`rowbreaks` answers that for each screen that you describe. It counts the layouts that would work,
shows the breaks that they all share, and lists the most even ones. If none would work, it shows
which photos are in the way, and why.

## The words that it uses

- A **row** is some neighboring photos, scaled to one height so that they just fill the screen's
  width. The more photos it has, the shorter it is. The last row fills the width like any other.
- A **lone photo** is one that you've marked `alone`, and its row is a **lone row**. A photo that only
  happens to fill a row is treated like any other.
- A row is **allowed** if its height is within the screen's limits, it doesn't split a pair, and it
  puts nothing beside a lone photo.
- A **layout** is a way to break all the photos into rows. Each screen has its own. A layout is
  **valid** if all its rows are allowed. The `fallback` option, below, adds one more condition.
- A layout's **spread** is its tallest row's height minus its shortest row's. The most even layout
  has the least spread.
- A **stretch** is a run of neighboring photos. If a screen has no valid layout, the report blames
  the stretches that no run of allowed rows can cover, even with photos from either side.

## A first gallery

You describe your screens and photos in a text file. This one is examples/coast.txt:

```
screen 1200 rows 200-420 gap 8
screen 390 rows 130-400 gap 4

photo dunes 6000x4000
photo gull 4000x6000
photo "old pier" 6000x4000
photo bay 9000x3000
photo low-tide 6000x4000
photo high-tide 6000x4000
photo shell 3000x3000
photo lighthouse 4000x6000
photo boats 4032x3024
photo dusk 6000x3375

pair low-tide high-tide
alone bay
```

From the top of this project, build the program and ask for the two most even layouts on each screen:

    stet build -o tmp/rowbreaks
    tmp/rowbreaks --top 2 examples/coast.txt

```
Screen 1200 px (rows 200-420 px, gap 8 px): 3 layouts
  Unavoidable breaks:
    between 'old pier' and bay
    between bay and low-tide
  Most even layouts:
    1. 4 rows, spread 104 px
       322.91 px  dunes gull 'old pier'
          400 px  bay
          296 px  low-tide high-tide shell
       313.41 px  lighthouse boats dusk
    2. 4 rows, spread 148 px
       322.91 px  dunes gull 'old pier'
          400 px  bay
          252 px  low-tide high-tide shell lighthouse
       383.14 px  boats dusk

Screen 390 px (rows 130-400 px, gap 4 px): no layout
  No valid rows can cover low-tide to high-tide (photos 5-6)
    Rules in or beside it: alone bay; pair low-tide high-tide
    No row can start at low-tide:
      low-tide would split the pair low-tide high-tide
      low-tide to high-tide would be too short, at 128.66 px
```

The wide screen has three valid layouts. The phone has none, because the two tide photos have to share
a row, and that row would be just under 130 px high. **So this command exits with 1.**

`--top N` lists up to N layouts for each screen, and N is 3 if you leave it out. It has no upper limit.
To read the gallery from standard input, give `-` as the file's name.

The exit code is 0 if every screen has a layout, 1 if some screen has none, 2 for a mistake in the
gallery or the command line, and 3 if the output couldn't be written. A closed pipe ends the program
quietly with 141.

## The gallery file

| Line | Meaning |
|-|-|
| `screen 1200 rows 200-420 gap 8` | The page is 1200 px wide, its rows may be 200 to 420 px high, and there are 8 px between neighbors. |
| `photo dunes 6000x4000` | The next photo has this name, width and height. Only its shape matters, so `3x2` would do. |
| `pair low-tide high-tide` | These two neighbors share a row. |
| `alone bay` | This photo has a row to itself. |

After a screen's `rows`, any of `gap`, `alone` and `fallback` may follow, in any order and each once at
most. Numbers are whole pixels, and every range includes both its ends. `#` starts a comment.

Quote a name that has spaces, quotes or backslashes as you would in a shell. A Windows name goes in
single quotes, as in `'C:\pics\a.jpg'`, and a report prints it that way too. Outside quotes and
comments, a backslash is refused if it comes before an ASCII letter, a digit, `_` or any character
outside ASCII. Before anything else it's an escape, as in `old\ pier`.

## When one range of heights isn't enough

**A screen's `alone` range** gives lone rows their own limits, in place of all the others. They're then
marked `(alone)`, and are left out of the spread. On a screen with neither `alone` nor `fallback`, a
lone row is treated like any other.

**A screen's `fallback` range** allows a row to be outside `rows`, as a last resort. It has to include
the whole of `rows`. Such a row is a *fallback row*, unless it's a lone row. It's marked `(fallback)`,
and counts in the spread. A layout is then only valid if it has the fewest fallback rows that the
gallery can manage, so the count, the unavoidable breaks and the list are all about those layouts. A
screen that needs fallback rows still has a layout, for the exit code. If there's no layout even so,
the report calls a row too tall or too short by this range.

examples/phone.txt has the same photos, pair and lone photo as above, and gives the phone both ranges:

```
screen 390 rows 130-400 gap 4 alone 100-600 fallback 120-500
```

Now the tide photos can have their row, and this command exits with 0:

    tmp/rowbreaks --top 1 examples/phone.txt

```
Screen 390 px (rows 130-400 px, gap 4 px, alone 100-600 px, fallback 120-500 px): 4 layouts
  Fallback rows needed: 1
  Unavoidable breaks:
    between 'old pier' and bay
    between bay and low-tide
    between high-tide and shell
    between boats and dusk
  Most even layouts:
    1. 7 rows, spread 163.83 px
          260 px  dunes
       178.15 px  gull 'old pier'
          130 px  bay  (alone)
       128.67 px  low-tide high-tide  (fallback)
       231.60 px  shell lighthouse
       292.50 px  boats
       219.38 px  dusk
```

### Borrowing

On a screen that has `fallback` and no `alone`, lone photos *borrow* the fallback range, but only if
the screen has no layout without it. The range then serves as `alone` too, so lone rows are marked
`(alone)` and are left out of the spread.

If the screen does have a layout without `fallback`, nothing is borrowed, so that a range which isn't
needed can't change your layouts. Lone rows then have no mark and count in the spread, and the first
layout may not be the one whose other rows are most even. To leave them out in every case, give the
screen `alone`.

## What's proved

Stet's prover has checked the following for every gallery and every screen. The numbers are those of
the rules in NOTES.md.

**The file is read as it's written.** If a file is accepted, its photos and screens are the ones that
its lines give, in order. A screen has its line's numbers and options, and its fallback range includes
its `rows`. A photo has its size's shape, and nothing else of that size is kept. It's alone, or is
paired with the next, exactly when some line says so.

**The answers are right.**
1. Each layout that's listed has every photo once, in order.
2. A row is allowed exactly when its true height is within its limits or on one, it splits no pair,
   and it puts nothing beside a photo that needs a row alone. Its limits are `alone` where that
   applies, or else `fallback`, or else `rows`. None is overlooked, however short it is.
3. A layout is valid if and only if its rows are all allowed, and no other such layout has fewer
   fallback rows. The number that's said to be needed is the number that each valid layout has. A lone
   row is never a fallback row, and the same layouts would be valid if one outside `rows` were.
4. The count is the number of different valid layouts.
5. Where there's a layout, a break is called unavoidable if and only if every valid layout has it.
6. As many layouts are listed as were asked for and exist. They're valid and all different, the most
   even come first, and none that's left out has a smaller spread. Ties go as NOTES.md says. A
   screen's report with a smaller `--top` is the start of the one with a larger.
7. Photos are blamed if and only if there's no layout, with any number of fallback rows. A stretch is
   blamed exactly when no run of allowed rows covers it, and that's true of no shorter stretch inside
   it. Stretches keep pairs whole. "No row can start at" names the furthest photo in the stretch that
   allowed rows can get to. Each reason is true of its row, and every row from that photo, however
   long, fails for one of the reasons that are given.
8. If a screen has a layout without `fallback`, adding it changes neither the count, nor the
   unavoidable breaks, nor which layouts are listed, nor their order, spreads and marks.

**The report says what was found.** It prints just that count, that number of fallback rows, and those
breaks, layouts, stretches and reasons. Each height and spread is the true one, rounded as NOTES.md
says. Just the fallback rows are marked `(fallback)`. Lone rows are marked `(alone)`, and are left out
of the spread, on just the screens that have `alone` or that borrow. Unless writing fails, every
screen's report is printed, in order.

The proofs are about runs that finish. It isn't proved that the program always finishes without a
panic. They rely on the claims of Stet's own libraries, such as its sort and its big integers.

Two things are checked as the program runs. The search for even layouts checks that there's a photo,
which the parser is proved to supply. Each fraction checks that its two numbers take less than 8 TB,
which the proof of sorting needs.

## What's only tested

- It's only tested that a well-formed file is accepted, how it's split into lines and words, with
  their quotes and comments, and which backslashes are refused.
- It's only tested how a photo's name is spelled and quoted in a report, and that it reads back the
  same (rule 9).
- The line "Rules in or beside it" is only tested, and so is the choice of row and reason where
  several would do.
- The command line is only tested, with how it hands the file and `--top` on to the proved parts, and
  the exit codes 0, 1 and 2.

For those, the tests make up files of up to 12 photos and 4 screens, with chained, repeated and
shuffled rules and with options in any order, and put them through the whole command. All that it
prints, and its exit code, are compared with a slow model that tries every way of cutting a gallery.
Single reports are compared with it for up to 30 photos, with sides and screens of up to 2^63 - 1 px.

Examples test that a file with a mistake is refused, such as one with a pair that isn't side by side,
and check each message. Random lines of quotes and backslashes are tried too, and every character is
printed in a name and read back. A script tests exit code 3, by writing to a full device. Time and
memory are tested on a few large galleries.

## Size

There's no limit on the number of photos. These figures are for one screen, and for photos that are
nearly all cropped differently. Only a photo's shape matters, for time and memory too.

A range that allows very short rows costs little in itself, since only the rows that may be in a
layout are measured.

| Gallery | Time | Memory |
|-|-|-|
| 10,000 photos on `screen 1920 rows 150-400 gap 8` | 0.1 s | 20 MB |
| 100,000 on that screen | 1.5 s | 230 MB |
| 10,000 on `screen 3840 rows 240-420 fallback 1-4500`, where no valid layout has a long row | 0.4 s | 20 MB |
| 100,000 on that screen | 7 s | 210 MB |
| 3,000 with a slip in their rules, on `screen 1440 rows 240-420 fallback 1-3000` | under 0.1 s | 20 MB |

**Where the valid layouts can have rows of hundreds of photos,** every such row is measured exactly and
kept, which can use up all of the memory.

| Gallery | Time | Memory |
|-|-|-|
| 2,500 squares of any sizes on `screen 1920 rows 1-420` | 3 s | 0.7 GB |
| 2,500 cropped photos on that screen | 12 s | 5 GB |
| 1,000 on `screen 3840 rows 1-10000` | 2 s | 0.7 GB |
| 2,000 on that screen | 9 s | 3.7 GB |
| 10,000 with a 30x1 in the middle, on `screen 3840 rows 240-420 fallback 1-4500` | 16 s | 13 GB |
| 10,000 on `screen 3840 rows 300-310 fallback 1-4500` | 29 s | 18 GB |

In the last two, a fallback row is needed, and is free to take in thousands of its neighbors. With
`fallback 100-4500` it can't, and each takes 0.1 s.

If even a row of thousands of photos is too tall, explaining that for each of them takes a while: 6 s
for 3,000 photos on `screen 3840 rows 1-1`.

**A huge `--top`** is costly too, since a screen's report is built in memory before it's printed.
`--top 1000000` takes 6 s and 1.6 GB for 60 photos. `--top 0` shows how many layouts there are.

## Finding your way around the code

`stet prove --thorough` checks the proofs, and `stet test --thorough --scripts` runs all the tests.

The modules in src/ can be read in this order. Those that only claims use are in italics.

| Modules | What they do |
|-|-|
| gallery, quoting, *file_meaning*, parser | They read the gallery file. |
| *ratio*, *validity*, *guarantees* | They define allowed and valid rows, layouts, blame and evenness, and prove whole rules from that. |
| fraction, measuring, faults | They work out one row's exact height, and what's wrong with it. |
| allowed, fallback, spans | They find where the valid rows start and end. |
| blocked, refusals | They explain a screen that has no layout. |
| borrowing, rows | They decide whether lone photos borrow, and keep the valid rows with their heights. |
| layouts, evenness | They count the layouts, and find the unavoidable breaks and the most even layouts. |
| report, *wording*, main | They put the answers into words, and print them. |

The lemmas are in src/proofs/. A module's tests are beside it. src/sample_reports/ has galleries with
their whole reports, and src/testing/ has the slow model and the galleries that are made up for it.
