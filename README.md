# Photo Row Breaks

`rowbreaks` counts the ways that photos in a fixed order can break into full-width, uncropped rows.
For each screen it shows the unavoidable breaks and the most even layouts. If there's no layout, it
shows the photos that are responsible.

    stet build -o tmp/rowbreaks
    tmp/rowbreaks --top 2 examples/coast.txt

```
Screen 1200 px (rows 200-420 px, gap 8 px): 3 layouts
  Unavoidable breaks:
    between 'old pier' and bay
    between bay and low-tide
  Most even layouts:
    1. 4 rows, spread 104 px
       322.91 px  dunes gull 'old pier'
          400 px  bay
          296 px  low-tide high-tide shell
       313.41 px  lighthouse boats dusk
    2. 4 rows, spread 148 px
       322.91 px  dunes gull 'old pier'
          400 px  bay
          252 px  low-tide high-tide shell lighthouse
       383.14 px  boats dusk

Screen 390 px (rows 130-400 px, gap 4 px): no layout
  No valid rows can cover low-tide to high-tide (photos 5-6)
    Rules in or beside it: alone bay; pair low-tide high-tide
    No row can start at low-tide:
      low-tide would split the pair low-tide high-tide
      low-tide to high-tide would be too short, at 128.66 px
```

A layout's *spread* is its tallest row minus its shortest, and the least comes first. `--top N`
lists N layouts for each screen, or 3 if you leave it out. Name `-` to read standard input.

The exit code is 0 if every screen has a layout, 1 if some screen has none, 2 for a mistake in the
gallery or the command line, and 3 if the output couldn't be written.

## The gallery file

| Line | Meaning |
|-|-|
| `screen 1200 rows 200-420 gap 8` | A page 1200 px wide, whose rows may be 200 to 420 px high, with 8 px between neighbors. The gap is optional. |
| `photo dunes 6000x4000` | The next photo's name, width and height. Only its shape matters, so `3x2` would do. |
| `pair low-tide high-tide` | These two neighbors share a row. |
| `alone bay` | This photo has a row to itself. |

Numbers are whole pixels. `#` starts a comment. Quote a name that has spaces, quotes or backslashes
as you would in a shell.

## What's proved

For every list of photos and every screen:
- A row is accepted exactly when its true height is within the limits or on one, it splits no pair,
  and it puts nothing beside a photo that needs a row alone. src/validity.stet has the definitions.
- The count is the number of different valid layouts.
- Where there's a layout, a break is called unavoidable if and only if every valid layout has it.
- Each layout that's listed is valid, and has every photo once, in order.
- A stretch is blamed if and only if there's no layout, and no run of valid rows covers a blamed one.

## What's only tested

These are compared with a model that tries every way of cutting small galleries:
- that as many layouts are listed as were asked for and exist, all different, the most even first,
  and with the right spreads
- that the blamed stretches are as short as they can be, and that none is missed

Reading the gallery file and wording the report, with its rounding and its reasons, are tested by
examples. It isn't proved that the program always finishes without a panic.

## Size

There's no limit on the number of photos. With ordinary row heights, 10,000 take about 0.2 s for
each screen, and 100,000 about 3 s and 400 MB. The cost grows with the number of valid rows, so
1,000 differently cropped photos whose rows may be of any length take about 2 s and 600 MB.
