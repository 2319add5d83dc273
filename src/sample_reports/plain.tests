// What the command prints for screens that have neither `alone` nor `fallback`.
import server/scenarios
import ../main { expect_output }

test "a name's backslashes are printed as they are" with scenarios {
  gallery = """
    screen 1200 rows 300-450  # from C:\\pics
    photo 'C:\\pics\\a.jpg' 3x2
    photo "C:\\pics\\b.jpg" 3x2
    photo old\\ pier 3x2
    photo 'Ann'\\''s\\c.jpg' 3x2
    pair C:\\\\pics\\\\a.jpg 'C:\\pics\\b.jpg'
    """
  output = """
    Screen 1200 px (rows 300-450 px): 1 layout
      Unavoidable breaks:
        between 'C:\\pics\\b.jpg' and 'old pier'
      Most even layouts:
        1. 2 rows, spread 0 px
              400 px  'C:\\pics\\a.jpg' 'C:\\pics\\b.jpg'
              400 px  'old pier' 'Ann'\\''s\\c.jpg'

    """
  expect_output("-", gallery, 0, output)
}

test "squares of different sizes are all just squares" with scenarios {
  gallery = """
    screen 1200 rows 1-600
    photo a 3001x3001
    photo b 4918x4918
    photo c 3834x3834
    photo d 5751x5751
    photo e 4667x4667
    """
  output = """
    Screen 1200 px (rows 1-600 px): 3 layouts
      Unavoidable breaks: none
      Most even layouts:
        1. 1 row, spread 0 px
              240 px  a b c d e
        2. 2 rows, spread 200 px
              600 px  a b
              400 px  c d e
        3. 2 rows, spread 200 px
              400 px  a b c
              600 px  d e

    """
  expect_output("-", gallery, 0, output)
}
