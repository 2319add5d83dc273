// These tests run the real main on a simulated machine.
import server/scenarios { CommandResult, run_command, start_command, write_file }
import ./testing/drawn_files { drawn_files }
import ./testing/model { Sample }
import ./testing/model_report { expected_report }

const squares = "photo a 1x1\nphoto b 1x1\nphoto c 1x1\nphoto d 1x1\n"

fn with_tool(scene: fn()) {
  gallery = squares + "screen 600 rows 200-600\n"
  scenarios.run(main, autostart: false, files: [("squares", gallery.bytes)], scene)
}

fn headings(result: CommandResult) -> List<Text> {
  result.stdout.lines().filter(line => line.starts_with("Screen")).map(line => "{line}")
}

test "reads a file, or standard input" with scenarios {
  with_tool(() => {
    result = run_command("squares")
    expect result.exit_code == 0 and result.stderr == ""
    expect headings(result) == ["Screen 600 px (rows 200-600 px): 7 layouts"]
    expect run_command("-", input: squares + "screen 600 rows 200-600") == result
  })
}

test "--top says how many layouts to list" with scenarios {
  with_tool(() => {
    summary = "Screen 600 px (rows 200-600 px): 7 layouts\n  Unavoidable breaks: none\n"
    expect run_command("squares --top 0") == CommandResult { stdout: summary }
    expect run_command("squares -n 2").stdout == summary + """
        Most even layouts:
          1. 4 rows, spread 0 px
                600 px  a
                600 px  b
                600 px  c
                600 px  d
          2. 2 rows, spread 0 px
                300 px  a b
                300 px  c d

      """
    expect run_command("squares").stdout.count("spread") == 3
    expect run_command("squares -n 9223372036854775807").stdout.count("spread") == 7
    expect run_command("squares -n -1").exit_code == 2
  })
}

test "a screen with no layout makes the exit code 1, and the rest are still shown" with scenarios {
  with_tool(() => {
    screens = "screen 300 rows 100-100\nscreen 608 rows 300-300 gap 8\n"
    result = run_command("-", input: squares + screens)
    expect result.exit_code == 1 and result.stderr == ""
    expect headings(result) == [
      "Screen 300 px (rows 100-100 px): no layout",
      "Screen 608 px (rows 300-300 px, gap 8 px): 1 layout",
    ]
  })
}

test "a drawn file gets the model's reports and exit code" (seed: u64, top: u8?) with scenarios {
  with_tool(() => {
    for file in drawn_files(seed) {
      samples = file.gallery.screens.map(screen => Sample(file.gallery.photos, screen))
      reports = samples.map(sample => expected_report(sample, file.printed_names, top else 3))
      expected = CommandResult {
        exit_code: if samples.any(sample => sample.layouts().is_empty()) { 1 } else { 0 },
        stdout: reports.join("\n"),
      }

      option = if top is some(count) { "--top {count}" } else { "" }
      write_file("drawn", file.text)
      expect run_command("{option} drawn") == expected
      expect run_command("- {option}", input: file.text) == expected
    }
  })
}

fn expect_output(args: Str, gallery: Str, exit_code: u8, stdout: Str) {
  with_tool(() => {
    expect run_command(args, input: gallery) == CommandResult { exit_code, stdout }
  })
}

test "a lone row has its own limits, and is left out of the spread" with scenarios {
  gallery = """
    screen 1200 rows 200-600 alone 400-800
    photo hero 3x2
    photo a 1x1
    photo b 1x1
    photo c 1x1
    photo d 1x1
    photo e 1x1
    photo f 1x1
    alone hero
    """
  output = """
    Screen 1200 px (rows 200-600 px, alone 400-800 px): 5 layouts
      Unavoidable breaks:
        between hero and a
      Most even layouts:
        1. 4 rows, spread 0 px
              800 px  hero  (alone)
              600 px  a b
              600 px  c d
              600 px  e f
        2. 3 rows, spread 0 px
              800 px  hero  (alone)
              400 px  a b c
              400 px  d e f
        3. 2 rows, spread 0 px
              800 px  hero  (alone)
              200 px  a b c d e f
        4. 3 rows, spread 300 px
              800 px  hero  (alone)
              600 px  a b
              300 px  c d e f

    """
  expect_output("--top 4 -", gallery, 0, output)
}

test "a lone row is never a fallback row" with scenarios {
  gallery = """
    screen 600 rows 150-450 alone 500-900
    screen 1200 rows 300-450 alone 400-799 fallback 200-900
    screen 1200 rows 300-450 fallback 200-900
    photo a 3x2
    photo b 3x2
    photo hero 3x2
    alone hero
    """
  output = """
    Screen 600 px (rows 150-450 px, alone 500-900 px): no layout
      No valid rows can cover hero (photo 3)
        Rules in or beside it: alone hero
        No row can start at hero:
          hero would be too short, at 400 px

    Screen 1200 px (rows 300-450 px, alone 400-799 px, fallback 200-900 px): no layout
      No valid rows can cover hero (photo 3)
        Rules in or beside it: alone hero
        No row can start at hero:
          hero would be too tall, at 800 px, and no photos are left to add

    Screen 1200 px (rows 300-450 px, fallback 200-900 px): 1 layout
      Fallback rows needed: 0
      Unavoidable breaks:
        between b and hero
      Most even layouts:
        1. 2 rows, spread 0 px
              400 px  a b
              800 px  hero  (alone)

    """
  expect_output("-", gallery, 1, output)
}

test "a fallback range that isn't needed changes no answer" with scenarios {
  gallery = """
    screen 1200 rows 300-400
    screen 1200 rows 300-400 fallback 100-1200
    photo a 1x1
    photo b 1x1
    photo c 1x1
    photo d 1x1
    photo e 1x1
    photo f 1x1
    photo g 1x1
    """
  output = """
    Screen 1200 px (rows 300-400 px): 2 layouts
      Unavoidable breaks: none
      Most even layouts:
        1. 2 rows, spread 100 px
              400 px  a b c
              300 px  d e f g
        2. 2 rows, spread 100 px
              300 px  a b c d
              400 px  e f g

    Screen 1200 px (rows 300-400 px, fallback 100-1200 px): 2 layouts
      Fallback rows needed: 0
      Unavoidable breaks: none
      Most even layouts:
        1. 2 rows, spread 100 px
              400 px  a b c
              300 px  d e f g
        2. 2 rows, spread 100 px
              300 px  a b c d
              400 px  e f g

    """
  expect_output("-", gallery, 0, output)
}

test "the layouts listed have the fewest fallback rows, and those count in the spread"
    with scenarios {
  gallery = """
    screen 1200 rows 350-450 fallback 300-1200
    photo a 1x1
    photo b 1x1
    photo c 1x1
    photo d 1x1
    photo e 1x1
    photo f 1x1
    photo g 1x1
    pair c d
    """
  output = """
    Screen 1200 px (rows 350-450 px, fallback 300-1200 px): 2 layouts
      Fallback rows needed: 1
      Unavoidable breaks:
        between d and e
      Most even layouts:
        1. 2 rows, spread 100 px
              300 px  a b c d  (fallback)
              400 px  e f g
        2. 3 rows, spread 800 px
             1200 px  a  (fallback)
              400 px  b c d
              400 px  e f g

    """
  expect_output("--top 5 -", gallery, 0, output)
}

test "a gallery can have both lone and fallback rows" with scenarios {
  gallery = """
    screen 390 rows 140-400 gap 4 alone 100-600 fallback 120-500
    photo dunes 3x2
    photo gull 2x3
    photo pier 3x2
    photo bay 3x1
    photo low 3x2
    photo high 3x2
    photo shell 1x1
    photo tower 2x3
    pair low high
    alone bay
    """
  output = """
    Screen 390 px (rows 140-400 px, gap 4 px, alone 100-600 px, fallback 120-500 px): 2 layouts
      Fallback rows needed: 1
      Unavoidable breaks:
        between pier and bay
        between bay and low
        between high and shell
      Most even layouts:
        1. 5 rows, spread 131.33 px
              260 px  dunes
           178.15 px  gull pier
              130 px  bay  (alone)
           128.67 px  low high  (fallback)
           231.60 px  shell tower
        2. 5 rows, spread 131.33 px
           178.15 px  dunes gull
              260 px  pier
              130 px  bay  (alone)
           128.67 px  low high  (fallback)
           231.60 px  shell tower

    """
  expect_output("--top 2 -", gallery, 0, output)
}

test "with no layout, rows are too tall or too short by the fallback range" with scenarios {
  gallery = """
    screen 1200 rows 300-400 alone 400-1000 fallback 200-700
    photo a 2x3
    photo b 1x1
    photo wide 6x1
    photo hero 3x2
    pair b wide
    alone hero
    """
  output = """
    Screen 1200 px (rows 300-400 px, alone 400-1000 px, fallback 200-700 px): no layout
      No valid rows can cover a (photo 1)
        Rules in or beside it: pair b wide
        No row can start at a:
          a would be too tall, at 1800 px
          a to b would split the pair b wide
          a to wide would be too short, at 156.52 px
      No valid rows can cover b to wide (photos 2-3)
        Rules in or beside it: pair b wide; alone hero
        No row can start at b:
          b would split the pair b wide
          b to wide would be too short, at 171.42 px

    """
  expect_output("-", gallery, 1, output)
}

test "the heading has the options in one order, and lone rows alone have spread 0" with scenarios {
  gallery = """
    screen 600 rows 100-200 fallback 100-200 alone 400-900 gap 8
    photo a 3x2
    photo b 2x3
    alone a
    alone b
    """
  output = """
    Screen 600 px (rows 100-200 px, gap 8 px, alone 400-900 px, fallback 100-200 px): 1 layout
      Fallback rows needed: 0
      Unavoidable breaks:
        between a and b
      Most even layouts:
        1. 2 rows, spread 0 px
              400 px  a  (alone)
              900 px  b  (alone)

    """
  expect_output("-", gallery, 0, output)
}

test "a lone photo borrows the fallback range, and is left out of the spread" with scenarios {
  gallery = """
    screen 1200 rows 200-450 fallback 150-900
    photo hero 3x2
    photo a 3x2
    photo b 3x2
    photo c 2x3
    photo d 2x3
    photo e 2x3
    photo f 2x3
    alone hero
    """
  output = """
    Screen 1200 px (rows 200-450 px, fallback 150-900 px): 2 layouts
      Fallback rows needed: 0
      Unavoidable breaks:
        between hero and a
      Most even layouts:
        1. 2 rows, spread 0 px
              800 px  hero  (alone)
           211.76 px  a b c d e f
        2. 3 rows, spread 50 px
              800 px  hero  (alone)
              400 px  a b
              450 px  c d e f

    """
  expect_output("-", gallery, 0, output)
}

test "a photo that only happens to fill a row is still a fallback row" with scenarios {
  gallery = """
    screen 1200 rows 300-450 fallback 200-900
    photo a 3x2
    photo b 3x2
    photo hero 3x2
    photo stray 2x1
    alone hero
    """
  output = """
    Screen 1200 px (rows 300-450 px, fallback 200-900 px): 1 layout
      Fallback rows needed: 1
      Unavoidable breaks:
        between b and hero
        between hero and stray
      Most even layouts:
        1. 3 rows, spread 200 px
              400 px  a b
              800 px  hero  (alone)
              600 px  stray  (fallback)

    """
  expect_output("-", gallery, 0, output)
}

test "a borrowing row has to be within the fallback range, with both ends" with scenarios {
  gallery = """
    screen 1200 rows 300-450 fallback 200-800
    screen 1200 rows 300-450 fallback 200-799
    screen 1200 rows 300-450 fallback 201-800
    photo hero 3x2
    photo wide 6x1
    alone hero
    alone wide
    """
  output = """
    Screen 1200 px (rows 300-450 px, fallback 200-800 px): 1 layout
      Fallback rows needed: 0
      Unavoidable breaks:
        between hero and wide
      Most even layouts:
        1. 2 rows, spread 0 px
              800 px  hero  (alone)
              200 px  wide  (alone)

    Screen 1200 px (rows 300-450 px, fallback 200-799 px): no layout
      No valid rows can cover hero (photo 1)
        Rules in or beside it: alone hero; alone wide
        No row can start at hero:
          hero would be too tall, at 800 px
          hero to wide wouldn't leave hero alone

    Screen 1200 px (rows 300-450 px, fallback 201-800 px): no layout
      No valid rows can cover wide (photo 2)
        Rules in or beside it: alone hero; alone wide
        No row can start at wide:
          wide would be too short, at 200 px

    """
  expect_output("-", gallery, 1, output)
}

test "a borrowing row is left out of the tie that prefers taller rows" with scenarios {
  gallery = """
    screen 1200 rows 200-400 fallback 100-500
    photo strip 12x1
    photo a 1x1
    photo b 2x1
    photo c 3x1
    alone strip
    """
  output = """
    Screen 1200 px (rows 200-400 px, fallback 100-500 px): 2 layouts
      Fallback rows needed: 0
      Unavoidable breaks:
        between strip and a
      Most even layouts:
        1. 3 rows, spread 0 px
              100 px  strip  (alone)
              400 px  a b
              400 px  c
        2. 2 rows, spread 0 px
              100 px  strip  (alone)
              200 px  a b c

    """
  expect_output("-", gallery, 0, output)
}

test "a borrowing row is marked even if it's within the rows range" with scenarios {
  gallery = """
    screen 1440 rows 240-420 gap 8 fallback 180-1000
    photo hero 6000x4000
    photo a 6000x4000
    photo b 6000x4000
    photo c 6000x4000
    photo bay 4000x1000
    photo d 4000x6000
    photo e 6000x4000
    photo f 6000x4000
    pair a b
    alone hero
    alone bay
    """
  output = """
    Screen 1440 px (rows 240-420 px, gap 8 px, fallback 180-1000 px): 1 layout
      Fallback rows needed: 0
      Unavoidable breaks:
        between hero and a
        between c and bay
        between bay and d
      Most even layouts:
        1. 4 rows, spread 71.92 px
              960 px  hero  (alone)
           316.44 px  a b c
              360 px  bay  (alone)
           388.36 px  d e f

    """
  expect_output("-", gallery, 0, output)
}

test "a screen with its own alone limits, or with no fallback range, borrows nothing"
    with scenarios {
  gallery = """
    screen 1200 rows 300-450 alone 700-850 fallback 200-500
    screen 1200 rows 300-450 alone 400-700 fallback 200-900
    screen 1200 rows 300-900
    photo a 3x2
    photo b 3x2
    photo hero 3x2
    alone hero
    """
  output = """
    Screen 1200 px (rows 300-450 px, alone 700-850 px, fallback 200-500 px): 1 layout
      Fallback rows needed: 0
      Unavoidable breaks:
        between b and hero
      Most even layouts:
        1. 2 rows, spread 0 px
              400 px  a b
              800 px  hero  (alone)

    Screen 1200 px (rows 300-450 px, alone 400-700 px, fallback 200-900 px): no layout
      No valid rows can cover hero (photo 3)
        Rules in or beside it: alone hero
        No row can start at hero:
          hero would be too tall, at 800 px, and no photos are left to add

    Screen 1200 px (rows 300-900 px): 2 layouts
      Unavoidable breaks:
        between b and hero
      Most even layouts:
        1. 3 rows, spread 0 px
              800 px  a
              800 px  b
              800 px  hero

    """
  expect_output("--top 1 -", gallery, 1, output)
}

test "the fallback rows needed leave out borrowing rows, even with --top 0" with scenarios {
  gallery = """
    screen 1200 rows 300-450 fallback 200-900
    photo hero 3x2
    photo a 2x1
    photo tail 3x2
    alone hero
    alone tail
    """
  output = """
    Screen 1200 px (rows 300-450 px, fallback 200-900 px): 1 layout
      Fallback rows needed: 1
      Unavoidable breaks:
        between hero and a
        between a and tail

    """
  expect_output("--top 0 -", gallery, 0, output)
}

test "where the fallback range isn't needed, a lone row has no mark and counts in the spread"
    with scenarios {
  gallery = """
    screen 1200 rows 200-600 fallback 100-900
    photo bay 4x1
    photo a 1x1
    photo b 1x1
    photo c 1x1
    photo d 1x1
    alone bay
    """
  output = """
    Screen 1200 px (rows 200-600 px, fallback 100-900 px): 2 layouts
      Fallback rows needed: 0
      Unavoidable breaks:
        between bay and a
      Most even layouts:
        1. 2 rows, spread 0 px
              300 px  bay
              300 px  a b c d
        2. 3 rows, spread 300 px
              300 px  bay
              600 px  a b
              600 px  c d

    """
  expect_output("-", gallery, 0, output)
}

test "with --top 1 too, lone photos don't borrow a range that isn't needed" with scenarios {
  gallery = """
    screen 1200 rows 200-600 fallback 100-900
    photo pano 4x1
    photo a 3x2
    photo b 1x1
    photo c 1x1
    photo d 1x1
    photo e 1x1
    photo f 1x1
    alone pano
    """
  output = """
    Screen 1200 px (rows 200-600 px, fallback 100-900 px): 4 layouts
      Fallback rows needed: 0
      Unavoidable breaks:
        between pano and a
      Most even layouts:
        1. 3 rows, spread 100 px
              300 px  pano
           342.86 px  a b c
              400 px  d e f

    """
  expect_output("--top 1 -", gallery, 0, output)
}

test "lone photos borrow just on a screen with no alone that needs its range" with scenarios {
  gallery = """
    screen 1200 rows 200-600 fallback 100-900
    screen 1200 rows 200-600 alone 100-900 fallback 100-900
    screen 1200 rows 301-600 fallback 100-900
    screen 1200 rows 300-450 fallback 100-900
    photo pano 4x1
    photo a 3x2
    photo b 3x2
    photo c 2x1
    alone pano
    """
  output = """
    Screen 1200 px (rows 200-600 px, fallback 100-900 px): 2 layouts
      Fallback rows needed: 0
      Unavoidable breaks:
        between pano and a
      Most even layouts:
        1. 2 rows, spread 60 px
              300 px  pano
              240 px  a b c

    Screen 1200 px (rows 200-600 px, alone 100-900 px, fallback 100-900 px): 2 layouts
      Fallback rows needed: 0
      Unavoidable breaks:
        between pano and a
      Most even layouts:
        1. 2 rows, spread 0 px
              300 px  pano  (alone)
              240 px  a b c

    Screen 1200 px (rows 301-600 px, fallback 100-900 px): 1 layout
      Fallback rows needed: 0
      Unavoidable breaks:
        between pano and a
        between b and c
      Most even layouts:
        1. 3 rows, spread 200 px
              300 px  pano  (alone)
              400 px  a b
              600 px  c

    Screen 1200 px (rows 300-450 px, fallback 100-900 px): 3 layouts
      Fallback rows needed: 1
      Unavoidable breaks:
        between pano and a
      Most even layouts:
        1. 2 rows, spread 0 px
              300 px  pano  (alone)
              240 px  a b c  (fallback)

    """
  expect_output("--top 1 -", gallery, 0, output)
}

test "a name's backslashes are printed as they are" with scenarios {
  gallery = """
    screen 1200 rows 300-450  # from C:\\pics
    photo 'C:\\pics\\a.jpg' 3x2
    photo "C:\\pics\\b.jpg" 3x2
    photo old\\ pier 3x2
    photo 'Ann'\\''s\\c.jpg' 3x2
    pair C:\\\\pics\\\\a.jpg 'C:\\pics\\b.jpg'
    """
  output = """
    Screen 1200 px (rows 300-450 px): 1 layout
      Unavoidable breaks:
        between 'C:\\pics\\b.jpg' and 'old pier'
      Most even layouts:
        1. 2 rows, spread 0 px
              400 px  'C:\\pics\\a.jpg' 'C:\\pics\\b.jpg'
              400 px  'old pier' 'Ann'\\''s\\c.jpg'

    """
  expect_output("-", gallery, 0, output)
}

test "a Windows name that isn't quoted is refused, in a photo's line or a rule's" with scenarios {
  advice = "a backslash would be dropped here, so put the name in single quotes"
  with_tool(() => {
    expect run_command("-", input: "screen 1200 rows 200-900\nphoto C:\\pics\\a.jpg 3x2\n")
      == refusal("line 2: {advice}")
    gallery = "screen 1200 rows 200-900\nphoto pics_DSC1.jpg 3x2\nalone pics\\_DSC1.jpg\n"
    expect run_command("-", input: gallery) == refusal("line 3: {advice}")
  })
}

test "squares of different sizes are all just squares" with scenarios {
  gallery = """
    screen 1200 rows 1-600
    photo a 3001x3001
    photo b 4918x4918
    photo c 3834x3834
    photo d 5751x5751
    photo e 4667x4667
    """
  output = """
    Screen 1200 px (rows 1-600 px): 3 layouts
      Unavoidable breaks: none
      Most even layouts:
        1. 1 row, spread 0 px
              240 px  a b c d e
        2. 2 rows, spread 200 px
              600 px  a b
              400 px  c d e
        3. 2 rows, spread 200 px
              400 px  a b c
              600 px  d e

    """
  expect_output("-", gallery, 0, output)
}

test "a fallback range from 1 px is used for as few rows as any other" with scenarios {
  gallery = """
    screen 1200 rows 240-420 alone 200-1000 fallback 1-1200
    photo a 3x2
    photo b 3x2
    photo hero 6x1
    photo last 1x1
    alone hero
    """
  output = """
    Screen 1200 px (rows 240-420 px, alone 200-1000 px, fallback 1-1200 px): 1 layout
      Fallback rows needed: 1
      Unavoidable breaks:
        between b and hero
        between hero and last
      Most even layouts:
        1. 3 rows, spread 800 px
              400 px  a b
              200 px  hero  (alone)
             1200 px  last  (fallback)

    """
  expect_output("-", gallery, 0, output)
}

test "a row that's just 1 px high is found, and one that's shorter is blamed" with scenarios {
  gallery = """
    screen 300 rows 240-420 fallback 1-500
    screen 299 rows 240-420 fallback 1-500
    photo a 100x1
    photo b 100x1
    photo c 100x1
    photo d 3x4
    pair a b
    pair b c
    """
  output = """
    Screen 300 px (rows 240-420 px, fallback 1-500 px): 1 layout
      Fallback rows needed: 1
      Unavoidable breaks:
        between c and d
      Most even layouts:
        1. 2 rows, spread 399 px
                1 px  a b c  (fallback)
              400 px  d

    Screen 299 px (rows 240-420 px, fallback 1-500 px): no layout
      No valid rows can cover a to c (photos 1-3)
        Rules in or beside it: pair a b; pair b c
        No row can start at a:
          a would split the pair a b
          a to b would split the pair b c
          a to c would be too short, at 0.99 px

    """
  expect_output("-", gallery, 1, output)
}

fn refusal(message: Str) -> CommandResult {
  CommandResult { exit_code: 2, stderr: "rowbreaks: {message}\n" }
}

test "input that can't be used makes the exit code 2" with scenarios {
  with_tool(() => {
    expect run_command("missing") == refusal(`"missing": no such file or folder`)
    expect run_command("-", input: "") == refusal("the gallery has no photos")
    expect run_command("-", input: squares + "pair a c")
      == refusal(`line 5: "a" and "c" aren't next to each other`)
    expect run_command("-", input: "photo a 3x2\nscreen 600 rows 200-400 fallback 201-900\n")
      == refusal(`line 2: expected a fallback range that includes 200-400, and not "201-900"`)
    write_file("a.jpg", [0xFF, 0xD8, 0xFF])
    expect run_command("a.jpg") == refusal("the gallery isn't UTF-8 text")
    expect run_command("").exit_code == 2
  })
}

test "a reader that goes away ends the tool with 141" with scenarios {
  with_tool(() => {
    process = start_command("squares")
    process.close_output()
    expect process.wait_for_exit(1m) == 141
  })
}
