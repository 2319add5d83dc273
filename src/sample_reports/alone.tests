// What the command prints for screens that have `alone`.
import server/scenarios
import ../main { expect_output }

test "a lone row has its own limits, and is left out of the spread" with scenarios {
  gallery = """
    screen 1200 rows 200-600 alone 400-800
    photo hero 3x2
    photo a 1x1
    photo b 1x1
    photo c 1x1
    photo d 1x1
    photo e 1x1
    photo f 1x1
    alone hero
    """
  output = """
    Screen 1200 px (rows 200-600 px, alone 400-800 px): 5 layouts
      Unavoidable breaks:
        between hero and a
      Most even layouts:
        1. 4 rows, spread 0 px
              800 px  hero  (alone)
              600 px  a b
              600 px  c d
              600 px  e f
        2. 3 rows, spread 0 px
              800 px  hero  (alone)
              400 px  a b c
              400 px  d e f
        3. 2 rows, spread 0 px
              800 px  hero  (alone)
              200 px  a b c d e f
        4. 3 rows, spread 300 px
              800 px  hero  (alone)
              600 px  a b
              300 px  c d e f

    """
  expect_output("--top 4 -", gallery, 0, output)
}

test "a lone row is never a fallback row" with scenarios {
  gallery = """
    screen 600 rows 150-450 alone 500-900
    screen 1200 rows 300-450 alone 400-799 fallback 200-900
    screen 1200 rows 300-450 fallback 200-900
    photo a 3x2
    photo b 3x2
    photo hero 3x2
    alone hero
    """
  output = """
    Screen 600 px (rows 150-450 px, alone 500-900 px): no layout
      No valid rows can cover hero (photo 3)
        Rules in or beside it: alone hero
        No row can start at hero:
          hero would be too short, at 400 px

    Screen 1200 px (rows 300-450 px, alone 400-799 px, fallback 200-900 px): no layout
      No valid rows can cover hero (photo 3)
        Rules in or beside it: alone hero
        No row can start at hero:
          hero would be too tall, at 800 px, and no photos are left to add

    Screen 1200 px (rows 300-450 px, fallback 200-900 px): 1 layout
      Fallback rows needed: 0
      Unavoidable breaks:
        between b and hero
      Most even layouts:
        1. 2 rows, spread 0 px
              400 px  a b
              800 px  hero  (alone)

    """
  expect_output("-", gallery, 1, output)
}

test "the heading has the options in one order, and lone rows alone have spread 0" with scenarios {
  gallery = """
    screen 600 rows 100-200 fallback 100-200 alone 400-900 gap 8
    photo a 3x2
    photo b 2x3
    alone a
    alone b
    """
  output = """
    Screen 600 px (rows 100-200 px, gap 8 px, alone 400-900 px, fallback 100-200 px): 1 layout
      Fallback rows needed: 0
      Unavoidable breaks:
        between a and b
      Most even layouts:
        1. 2 rows, spread 0 px
              400 px  a  (alone)
              900 px  b  (alone)

    """
  expect_output("-", gallery, 0, output)
}
