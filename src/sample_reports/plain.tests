// What the command prints for screens that have neither `alone` nor `fallback`.
import server/scenarios
import ../main { expect_output }

test "a name's backslashes are printed as they are" with scenarios {
  gallery = """
    screen 1200 rows 300-450  # from C:\\pics
    photo 'C:\\pics\\a.jpg' 3x2
    photo "C:\\pics\\b.jpg" 3x2
    photo old\\ pier 3x2
    photo 'Ann'\\''s\\c.jpg' 3x2
    pair C:\\\\pics\\\\a.jpg 'C:\\pics\\b.jpg'
    """
  output = """
    Screen 1200 px (rows 300-450 px): 1 layout
      Unavoidable breaks:
        between 'C:\\pics\\b.jpg' and 'old pier'
      Most even layouts:
        1. 2 rows, spread 0 px
              400 px  'C:\\pics\\a.jpg' 'C:\\pics\\b.jpg'
              400 px  'old pier' 'Ann'\\''s\\c.jpg'

    """
  expect_output("-", gallery, 0, output)
}

test "squares of different sizes are all just squares" with scenarios {
  gallery = """
    screen 1200 rows 1-600
    photo a 3001x3001
    photo b 4918x4918
    photo c 3834x3834
    photo d 5751x5751
    photo e 4667x4667
    """
  output = """
    Screen 1200 px (rows 1-600 px): 3 layouts
      Unavoidable breaks: none
      Most even layouts:
        1. 1 row, spread 0 px
              240 px  a b c d e
        2. 2 rows, spread 200 px
              600 px  a b
              400 px  c d e
        3. 2 rows, spread 200 px
              400 px  a b c
              600 px  d e

    """
  expect_output("-", gallery, 0, output)
}

test "a count that's too large for 64 bits is exact" with scenarios {
  gallery = "screen 600 rows 1-600\n" + List.filled_by(66, at => "photo p{at} 1x1\n").join("")
  output = """
    Screen 600 px (rows 1-600 px): 36,893,488,147,419,103,232 layouts
      Unavoidable breaks: none

    """
  expect_output("--top 0 -", gallery, 0, output)
}

test "a near miss is rounded away from its limit, and gaps may leave no room" with scenarios {
  gallery = """
    screen 600 rows 600-600
    screen 600 rows 1-300 gap 600
    photo a 999999x1000000
    photo sliver 2x1000000
    """
  output = """
    Screen 600 px (rows 600-600 px): no layout
      No valid rows can cover a (photo 1)
        No row can start at a:
          a would be too tall, at 600.01 px
          a to sliver would be too short, at 599.99 px
      No valid rows can cover sliver (photo 2)
        No row can start at sliver:
          sliver would be too tall, at 300000000 px, and no photos are left to add

    Screen 600 px (rows 1-300 px, gap 600 px): no layout
      No valid rows can cover a (photo 1)
        No row can start at a:
          a would be too tall, at 600.01 px
          a to sliver would have no room beside the gaps
      No valid rows can cover sliver (photo 2)
        No row can start at sliver:
          sliver would be too tall, at 300000000 px, and no photos are left to add

    """
  expect_output("-", gallery, 1, output)
}

test "an odd number of photos between two pairs is blamed, with both pairs" with scenarios {
  gallery = """
    screen 600 rows 300-300
    photo a 1x1
    photo b 1x1
    photo c 1x1
    photo d 1x1
    photo e 1x1
    photo f 1x1
    photo g 1x1
    photo h 1x1
    photo i 1x1
    photo j 1x1
    photo k 1x1
    pair c d
    pair h i
    """
  output = """
    Screen 600 px (rows 300-300 px): no layout
      No valid rows can cover e to g (photos 5-7)
        Rules in or beside it: pair c d; pair h i
        No row can start at g:
          g would be too tall, at 600 px
          g to h would split the pair h i
          g to i would be too short, at 200 px

    """
  expect_output("-", gallery, 1, output)
}

test "a photo that's both alone and in a pair is blamed, and a tab in its name is replaced"
    with scenarios {
  gallery = """
    screen 1200 rows 200-900
    photo a 3x2
    photo 'b\tc' 3x2
    photo d 3x2
    photo e 3x2
    pair 'b\tc' d
    alone 'b\tc'
    """
  output = """
    Screen 1200 px (rows 200-900 px): no layout
      No valid rows can cover 'b\u{FFFD}c' to d (photos 2-3)
        Rules in or beside it: alone 'b\u{FFFD}c'; pair 'b\u{FFFD}c' d
        No row can start at 'b\u{FFFD}c':
          'b\u{FFFD}c' would split the pair 'b\u{FFFD}c' d
          'b\u{FFFD}c' to d wouldn't leave 'b\u{FFFD}c' alone

    """
  expect_output("-", gallery, 1, output)
}
