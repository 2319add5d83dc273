// These tests run the real main on a simulated machine. So do those in sample_reports/, which each
// give a gallery and all that's printed for it.
import server/scenarios { CommandResult, run_command, start_command, write_file }
import ./testing/drawn_files { drawn_files }
import ./testing/model { Sample }
import ./testing/model_report { expected_report }

const squares = "photo a 1x1\nphoto b 1x1\nphoto c 1x1\nphoto d 1x1\n"

fn with_tool(scene: fn()) {
  gallery = squares + "screen 600 rows 200-600\n"
  scenarios.run(main, autostart: false, files: [("squares", gallery.bytes)], scene)
}

fn headings(result: CommandResult) -> List<Text> {
  result.stdout.lines().filter(line => line.starts_with("Screen")).map(line => "{line}")
}

fn refusal(message: Str) -> CommandResult {
  CommandResult { exit_code: 2, stderr: "rowbreaks: {message}\n" }
}

pub fn expect_output(args: Str, gallery: Str, exit_code: u8, stdout: Str) {
  with_tool(() => {
    expect run_command(args, input: gallery) == CommandResult { exit_code, stdout }
  })
}

test "reads a file, or standard input" with scenarios {
  with_tool(() => {
    result = run_command("squares")
    expect result.exit_code == 0 and result.stderr == ""
    expect headings(result) == ["Screen 600 px (rows 200-600 px): 7 layouts"]
    expect run_command("-", input: squares + "screen 600 rows 200-600") == result
  })
}

test "reads a file from Windows, whose rules are chained, repeated and first" with scenarios {
  gallery = """
    # The coast
    pair gull dunes
    pair gull "old pier"  # a chain
    pair dunes gull

    photo dunes 6000x4000
    photo gull 4000x6000
    photo 'old pier' 6000x4000
    screen 1200 rows 200-450 gap 8
    photo shell 3000x3000
    photo dusk 6000x3375
    photo boats 4032x3024

    """
  stdout = """
    Screen 1200 px (rows 200-450 px, gap 8 px): 2 layouts
      Unavoidable breaks: none
      Most even layouts:
        1. 2 rows, spread 34.91 px
           322.91 px  dunes gull 'old pier'
              288 px  shell dusk boats

    """
  with_tool(() => {
    write_file("coast.txt", "\u{FEFF}" + gallery.replace("\n", "\r\n"))
    expect run_command("-n 1 coast.txt") == CommandResult { stdout }
  })
}

test "--top says how many layouts to list" with scenarios {
  with_tool(() => {
    summary = "Screen 600 px (rows 200-600 px): 7 layouts\n  Unavoidable breaks: none\n"
    expect run_command("squares --top 0") == CommandResult { stdout: summary }
    expect run_command("squares -n 2").stdout == summary + """
        Most even layouts:
          1. 4 rows, spread 0 px
                600 px  a
                600 px  b
                600 px  c
                600 px  d
          2. 2 rows, spread 0 px
                300 px  a b
                300 px  c d

      """
    expect run_command("squares").stdout.count("spread") == 3
    expect run_command("squares -n 9223372036854775807").stdout.count("spread") == 7
    expect run_command("squares -n -1").exit_code == 2
  })
}

test "a screen with no layout makes the exit code 1, and the rest are still shown" with scenarios {
  with_tool(() => {
    screens = "screen 300 rows 100-100\nscreen 608 rows 300-300 gap 8\n"
    result = run_command("-", input: squares + screens)
    expect result.exit_code == 1 and result.stderr == ""
    expect headings(result) == [
      "Screen 300 px (rows 100-100 px): no layout",
      "Screen 608 px (rows 300-300 px, gap 8 px): 1 layout",
    ]
  })
}

test "input that can't be used makes the exit code 2" with scenarios {
  with_tool(() => {
    expect run_command("missing") == refusal(`"missing": no such file or folder`)
    expect run_command("-", input: "") == refusal("the gallery has no photos")
    expect run_command("-", input: squares + "pair a c")
      == refusal(`line 5: "a" and "c" aren't next to each other`)
    expect run_command("-", input: "photo a 3x2\nscreen 600 rows 200-400 fallback 201-900\n")
      == refusal(`line 2: expected a fallback range that includes 200-400, and not "201-900"`)
    write_file("a.jpg", [0xFF, 0xD8, 0xFF])
    expect run_command("a.jpg") == refusal("the gallery isn't UTF-8 text")
    expect run_command("").exit_code == 2
  })
}

test "a mistake is reported at its own line, wherever it's found" with scenarios {
  with_tool(() => {
    apart = "screen 1200 rows 200-900\npair a c\nphoto a 3x2\nphoto b 3x2\nphoto c 3x2\n"
    expect run_command("-", input: apart)
      == refusal(`line 2: "a" and "c" aren't next to each other`)
    old_mac = "screen 1200 rows 200-900\nphoto a 3x2\n# an old Mac's line end\rphoto b 3x2\n"
    expect run_command("-", input: old_mac)
      == refusal("line 3: there's a line break here (U+000D) that isn't LF or CR LF")
  })
}

test "a Windows name that isn't quoted is refused, in a photo's line or a rule's" with scenarios {
  advice = "a backslash would be dropped here, so put the name in single quotes"
  with_tool(() => {
    expect run_command("-", input: "screen 1200 rows 200-900\nphoto C:\\pics\\a.jpg 3x2\n")
      == refusal("line 2: {advice}")
    gallery = "screen 1200 rows 200-900\nphoto pics_DSC1.jpg 3x2\nalone pics\\_DSC1.jpg\n"
    expect run_command("-", input: gallery) == refusal("line 3: {advice}")
  })
}

test "a reader that goes away ends the tool with 141" with scenarios {
  with_tool(() => {
    process = start_command("squares")
    process.close_output()
    expect process.wait_for_exit(1m) == 141
  })
}

test "a drawn file gets the model's reports and exit code" (seed: u64, top: u8?) with scenarios {
  with_tool(() => {
    for file in drawn_files(seed) {
      samples = file.gallery.screens.map(screen => Sample(file.gallery.photos, screen))
      reports = samples.map(sample => expected_report(sample, file.printed_names, top else 3))
      expected = CommandResult {
        exit_code: if samples.any(sample => sample.layouts().is_empty()) { 1 } else { 0 },
        stdout: reports.join("\n"),
      }

      option = if top is some(count) { "--top {count}" } else { "" }
      write_file("drawn", file.text)
      expect run_command("{option} drawn") == expected
      expect run_command("- {option}", input: file.text) == expected
    }
  })
}
