// What the command prints where lone photos borrow the fallback range, and where they don't.
import server/scenarios
import ../main { expect_output }

test "a lone photo borrows the fallback range, and is left out of the spread" with scenarios {
  gallery = """
    screen 1200 rows 200-450 fallback 150-900
    photo hero 3x2
    photo a 3x2
    photo b 3x2
    photo c 2x3
    photo d 2x3
    photo e 2x3
    photo f 2x3
    alone hero
    """
  output = """
    Screen 1200 px (rows 200-450 px, fallback 150-900 px): 2 layouts
      Fallback rows needed: 0
      Unavoidable breaks:
        between hero and a
      Most even layouts:
        1. 2 rows, spread 0 px
              800 px  hero  (alone)
           211.76 px  a b c d e f
        2. 3 rows, spread 50 px
              800 px  hero  (alone)
              400 px  a b
              450 px  c d e f

    """
  expect_output("-", gallery, 0, output)
}

test "a photo that only happens to fill a row is still a fallback row" with scenarios {
  gallery = """
    screen 1200 rows 300-450 fallback 200-900
    photo a 3x2
    photo b 3x2
    photo hero 3x2
    photo stray 2x1
    alone hero
    """
  output = """
    Screen 1200 px (rows 300-450 px, fallback 200-900 px): 1 layout
      Fallback rows needed: 1
      Unavoidable breaks:
        between b and hero
        between hero and stray
      Most even layouts:
        1. 3 rows, spread 200 px
              400 px  a b
              800 px  hero  (alone)
              600 px  stray  (fallback)

    """
  expect_output("-", gallery, 0, output)
}

test "a borrowing row has to be within the fallback range, with both ends" with scenarios {
  gallery = """
    screen 1200 rows 300-450 fallback 200-800
    screen 1200 rows 300-450 fallback 200-799
    screen 1200 rows 300-450 fallback 201-800
    photo hero 3x2
    photo wide 6x1
    alone hero
    alone wide
    """
  output = """
    Screen 1200 px (rows 300-450 px, fallback 200-800 px): 1 layout
      Fallback rows needed: 0
      Unavoidable breaks:
        between hero and wide
      Most even layouts:
        1. 2 rows, spread 0 px
              800 px  hero  (alone)
              200 px  wide  (alone)

    Screen 1200 px (rows 300-450 px, fallback 200-799 px): no layout
      No valid rows can cover hero (photo 1)
        Rules in or beside it: alone hero; alone wide
        No row can start at hero:
          hero would be too tall, at 800 px
          hero to wide wouldn't leave hero alone

    Screen 1200 px (rows 300-450 px, fallback 201-800 px): no layout
      No valid rows can cover wide (photo 2)
        Rules in or beside it: alone hero; alone wide
        No row can start at wide:
          wide would be too short, at 200 px

    """
  expect_output("-", gallery, 1, output)
}

test "a borrowing row is left out of the tie that prefers taller rows" with scenarios {
  gallery = """
    screen 1200 rows 200-400 fallback 100-500
    photo strip 12x1
    photo a 1x1
    photo b 2x1
    photo c 3x1
    alone strip
    """
  output = """
    Screen 1200 px (rows 200-400 px, fallback 100-500 px): 2 layouts
      Fallback rows needed: 0
      Unavoidable breaks:
        between strip and a
      Most even layouts:
        1. 3 rows, spread 0 px
              100 px  strip  (alone)
              400 px  a b
              400 px  c
        2. 2 rows, spread 0 px
              100 px  strip  (alone)
              200 px  a b c

    """
  expect_output("-", gallery, 0, output)
}

test "a borrowing row is marked even if it's within the rows range" with scenarios {
  gallery = """
    screen 1440 rows 240-420 gap 8 fallback 180-1000
    photo hero 6000x4000
    photo a 6000x4000
    photo b 6000x4000
    photo c 6000x4000
    photo bay 4000x1000
    photo d 4000x6000
    photo e 6000x4000
    photo f 6000x4000
    pair a b
    alone hero
    alone bay
    """
  output = """
    Screen 1440 px (rows 240-420 px, gap 8 px, fallback 180-1000 px): 1 layout
      Fallback rows needed: 0
      Unavoidable breaks:
        between hero and a
        between c and bay
        between bay and d
      Most even layouts:
        1. 4 rows, spread 71.92 px
              960 px  hero  (alone)
           316.44 px  a b c
              360 px  bay  (alone)
           388.36 px  d e f

    """
  expect_output("-", gallery, 0, output)
}

test "the fallback rows needed leave out borrowing rows, even with --top 0" with scenarios {
  gallery = """
    screen 1200 rows 300-450 fallback 200-900
    photo hero 3x2
    photo a 2x1
    photo tail 3x2
    alone hero
    alone tail
    """
  output = """
    Screen 1200 px (rows 300-450 px, fallback 200-900 px): 1 layout
      Fallback rows needed: 1
      Unavoidable breaks:
        between hero and a
        between a and tail

    """
  expect_output("--top 0 -", gallery, 0, output)
}

test "a screen with its own alone limits, or with no fallback range, borrows nothing"
    with scenarios {
  gallery = """
    screen 1200 rows 300-450 alone 700-850 fallback 200-500
    screen 1200 rows 300-450 alone 400-700 fallback 200-900
    screen 1200 rows 300-900
    photo a 3x2
    photo b 3x2
    photo hero 3x2
    alone hero
    """
  output = """
    Screen 1200 px (rows 300-450 px, alone 700-850 px, fallback 200-500 px): 1 layout
      Fallback rows needed: 0
      Unavoidable breaks:
        between b and hero
      Most even layouts:
        1. 2 rows, spread 0 px
              400 px  a b
              800 px  hero  (alone)

    Screen 1200 px (rows 300-450 px, alone 400-700 px, fallback 200-900 px): no layout
      No valid rows can cover hero (photo 3)
        Rules in or beside it: alone hero
        No row can start at hero:
          hero would be too tall, at 800 px, and no photos are left to add

    Screen 1200 px (rows 300-900 px): 2 layouts
      Unavoidable breaks:
        between b and hero
      Most even layouts:
        1. 3 rows, spread 0 px
              800 px  a
              800 px  b
              800 px  hero

    """
  expect_output("--top 1 -", gallery, 1, output)
}

test "where the fallback range isn't needed, a lone row has no mark and counts in the spread"
    with scenarios {
  gallery = """
    screen 1200 rows 200-600 fallback 100-900
    photo bay 4x1
    photo a 1x1
    photo b 1x1
    photo c 1x1
    photo d 1x1
    alone bay
    """
  output = """
    Screen 1200 px (rows 200-600 px, fallback 100-900 px): 2 layouts
      Fallback rows needed: 0
      Unavoidable breaks:
        between bay and a
      Most even layouts:
        1. 2 rows, spread 0 px
              300 px  bay
              300 px  a b c d
        2. 3 rows, spread 300 px
              300 px  bay
              600 px  a b
              600 px  c d

    """
  expect_output("-", gallery, 0, output)
}

test "with --top 1 too, lone photos don't borrow a range that isn't needed" with scenarios {
  gallery = """
    screen 1200 rows 200-600 fallback 100-900
    photo pano 4x1
    photo a 3x2
    photo b 1x1
    photo c 1x1
    photo d 1x1
    photo e 1x1
    photo f 1x1
    alone pano
    """
  output = """
    Screen 1200 px (rows 200-600 px, fallback 100-900 px): 4 layouts
      Fallback rows needed: 0
      Unavoidable breaks:
        between pano and a
      Most even layouts:
        1. 3 rows, spread 100 px
              300 px  pano
           342.86 px  a b c
              400 px  d e f

    """
  expect_output("--top 1 -", gallery, 0, output)
}

test "lone photos borrow just on a screen with no alone that needs its range" with scenarios {
  gallery = """
    screen 1200 rows 200-600 fallback 100-900
    screen 1200 rows 200-600 alone 100-900 fallback 100-900
    screen 1200 rows 301-600 fallback 100-900
    screen 1200 rows 300-450 fallback 100-900
    photo pano 4x1
    photo a 3x2
    photo b 3x2
    photo c 2x1
    alone pano
    """
  output = """
    Screen 1200 px (rows 200-600 px, fallback 100-900 px): 2 layouts
      Fallback rows needed: 0
      Unavoidable breaks:
        between pano and a
      Most even layouts:
        1. 2 rows, spread 60 px
              300 px  pano
              240 px  a b c

    Screen 1200 px (rows 200-600 px, alone 100-900 px, fallback 100-900 px): 2 layouts
      Fallback rows needed: 0
      Unavoidable breaks:
        between pano and a
      Most even layouts:
        1. 2 rows, spread 0 px
              300 px  pano  (alone)
              240 px  a b c

    Screen 1200 px (rows 301-600 px, fallback 100-900 px): 1 layout
      Fallback rows needed: 0
      Unavoidable breaks:
        between pano and a
        between b and c
      Most even layouts:
        1. 3 rows, spread 200 px
              300 px  pano  (alone)
              400 px  a b
              600 px  c

    Screen 1200 px (rows 300-450 px, fallback 100-900 px): 3 layouts
      Fallback rows needed: 1
      Unavoidable breaks:
        between pano and a
      Most even layouts:
        1. 2 rows, spread 0 px
              300 px  pano  (alone)
              240 px  a b c  (fallback)

    """
  expect_output("--top 1 -", gallery, 0, output)
}
