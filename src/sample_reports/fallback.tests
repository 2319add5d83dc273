// What the command prints for screens that have `fallback`.
import server/scenarios
import ../main { expect_output }

test "a fallback range that isn't needed changes no answer" with scenarios {
  gallery = """
    screen 1200 rows 300-400
    screen 1200 rows 300-400 fallback 100-1200
    photo a 1x1
    photo b 1x1
    photo c 1x1
    photo d 1x1
    photo e 1x1
    photo f 1x1
    photo g 1x1
    """
  output = """
    Screen 1200 px (rows 300-400 px): 2 layouts
      Unavoidable breaks: none
      Most even layouts:
        1. 2 rows, spread 100 px
              400 px  a b c
              300 px  d e f g
        2. 2 rows, spread 100 px
              300 px  a b c d
              400 px  e f g

    Screen 1200 px (rows 300-400 px, fallback 100-1200 px): 2 layouts
      Fallback rows needed: 0
      Unavoidable breaks: none
      Most even layouts:
        1. 2 rows, spread 100 px
              400 px  a b c
              300 px  d e f g
        2. 2 rows, spread 100 px
              300 px  a b c d
              400 px  e f g

    """
  expect_output("-", gallery, 0, output)
}

test "the layouts listed have the fewest fallback rows, and those count in the spread"
    with scenarios {
  gallery = """
    screen 1200 rows 350-450 fallback 300-1200
    photo a 1x1
    photo b 1x1
    photo c 1x1
    photo d 1x1
    photo e 1x1
    photo f 1x1
    photo g 1x1
    pair c d
    """
  output = """
    Screen 1200 px (rows 350-450 px, fallback 300-1200 px): 2 layouts
      Fallback rows needed: 1
      Unavoidable breaks:
        between d and e
      Most even layouts:
        1. 2 rows, spread 100 px
              300 px  a b c d  (fallback)
              400 px  e f g
        2. 3 rows, spread 800 px
             1200 px  a  (fallback)
              400 px  b c d
              400 px  e f g

    """
  expect_output("--top 5 -", gallery, 0, output)
}

test "a gallery can have both lone and fallback rows" with scenarios {
  gallery = """
    screen 390 rows 140-400 gap 4 alone 100-600 fallback 120-500
    photo dunes 3x2
    photo gull 2x3
    photo pier 3x2
    photo bay 3x1
    photo low 3x2
    photo high 3x2
    photo shell 1x1
    photo tower 2x3
    pair low high
    alone bay
    """
  output = """
    Screen 390 px (rows 140-400 px, gap 4 px, alone 100-600 px, fallback 120-500 px): 2 layouts
      Fallback rows needed: 1
      Unavoidable breaks:
        between pier and bay
        between bay and low
        between high and shell
      Most even layouts:
        1. 5 rows, spread 131.33 px
              260 px  dunes
           178.15 px  gull pier
              130 px  bay  (alone)
           128.67 px  low high  (fallback)
           231.60 px  shell tower
        2. 5 rows, spread 131.33 px
           178.15 px  dunes gull
              260 px  pier
              130 px  bay  (alone)
           128.67 px  low high  (fallback)
           231.60 px  shell tower

    """
  expect_output("--top 2 -", gallery, 0, output)
}

test "with no layout, rows are too tall or too short by the fallback range" with scenarios {
  gallery = """
    screen 1200 rows 300-400 alone 400-1000 fallback 200-700
    photo a 2x3
    photo b 1x1
    photo wide 6x1
    photo hero 3x2
    pair b wide
    alone hero
    """
  output = """
    Screen 1200 px (rows 300-400 px, alone 400-1000 px, fallback 200-700 px): no layout
      No valid rows can cover a (photo 1)
        Rules in or beside it: pair b wide
        No row can start at a:
          a would be too tall, at 1800 px
          a to b would split the pair b wide
          a to wide would be too short, at 156.52 px
      No valid rows can cover b to wide (photos 2-3)
        Rules in or beside it: pair b wide; alone hero
        No row can start at b:
          b would split the pair b wide
          b to wide would be too short, at 171.42 px

    """
  expect_output("-", gallery, 1, output)
}

test "a fallback range from 1 px is used for as few rows as any other" with scenarios {
  gallery = """
    screen 1200 rows 240-420 alone 200-1000 fallback 1-1200
    photo a 3x2
    photo b 3x2
    photo hero 6x1
    photo last 1x1
    alone hero
    """
  output = """
    Screen 1200 px (rows 240-420 px, alone 200-1000 px, fallback 1-1200 px): 1 layout
      Fallback rows needed: 1
      Unavoidable breaks:
        between b and hero
        between hero and last
      Most even layouts:
        1. 3 rows, spread 800 px
              400 px  a b
              200 px  hero  (alone)
             1200 px  last  (fallback)

    """
  expect_output("-", gallery, 0, output)
}

test "a row that's just 1 px high is found, and one that's shorter is blamed" with scenarios {
  gallery = """
    screen 300 rows 240-420 fallback 1-500
    screen 299 rows 240-420 fallback 1-500
    photo a 100x1
    photo b 100x1
    photo c 100x1
    photo d 3x4
    pair a b
    pair b c
    """
  output = """
    Screen 300 px (rows 240-420 px, fallback 1-500 px): 1 layout
      Fallback rows needed: 1
      Unavoidable breaks:
        between c and d
      Most even layouts:
        1. 2 rows, spread 399 px
                1 px  a b c  (fallback)
              400 px  d

    Screen 299 px (rows 240-420 px, fallback 1-500 px): no layout
      No valid rows can cover a to c (photos 1-3)
        Rules in or beside it: pair a b; pair b c
        No row can start at a:
          a would split the pair a b
          a to b would split the pair b c
          a to c would be too short, at 0.99 px

    """
  expect_output("-", gallery, 1, output)
}

test "a fallback row that's just over the limit is rounded to the nearest, and marked"
    with scenarios {
  gallery = """
    screen 1440 rows 240-420 fallback 180-1000
    photo a 6000x4000
    photo b 5020x2603
    """
  output = """
    Screen 1440 px (rows 240-420 px, fallback 180-1000 px): 1 layout
      Fallback rows needed: 1
      Unavoidable breaks: none
      Most even layouts:
        1. 1 row, spread 0 px
           420.00 px  a b  (fallback)

    """
  expect_output("-", gallery, 0, output)
}
