// rowbreaks [--top N] GALLERY
//
// Reads a gallery file, and prints a report for each of its screens.
import cli
import io
import system
import ./gallery { Gallery }
import ./parser { Mistake }
import ./report
import ./validity { has_layout }

// Counts the ways that photos can break into full-width rows. A gallery file has lines like these:
//
//   screen 1200 rows 180-320 gap 8
//   photo dunes 6000x4000
//   pair dunes pier
//   alone panorama
//
// Put a name that has spaces or backslashes in single quotes, as in 'C:\pics\old pier.jpg'.
// Outside quotes, a backslash is refused before a letter, a digit, _ or anything that isn't ASCII.
//
// After its rows, a screen may have any of these, in any order:
//
//   gap 8: the space between neighbors in a row
//   alone 400-1000: the heights for a lone photo's row, which is then left out of the spread
//   fallback 120-620: a range that includes the rows range, and is used for as few rows as possible
//
// With fallback and no alone, a lone photo borrows the fallback range as its alone range, and its
// row is never a fallback row. But if such a screen has a layout without fallback, nothing is
// borrowed, and its layouts are listed just as they are without it.
//
// A range may start at 1 px. A run can take much time and memory if the valid layouts themselves
// can have rows of hundreds of photos, or if --top is huge.
//
// Exits with 1 if some screen has no layout, and with 2 if the gallery can't be read.
data Options {
  gallery: cli.FileOrDash,  // the gallery file, or - for standard input
  top: Count = 3,           // list the N most even layouts for each screen
}

Options is cli.Cli { gallery as "GALLERY", top as "-n --top N" }

type Count = Int where it >= 0

table Exit    | code: u8 {
  success     | 0
  no_layout   | 1
  bad_input   | 2
  lost_output | 3
}

fn main() -> u8 {
  options = cli.read<Options>("rowbreaks") catch e { return cli.report(e) }
  gallery = read_gallery(options.gallery) catch e {
    return match e {
      Mistake(mistake) => complain(:bad_input, describe(mistake))
      io.Error(error) => complain(:bad_input, "{error}")
    }
  }

  exit = print_reports(gallery, options.top) catch e {
    return complain(:lost_output, "the output is incomplete: {e}")
  }

  exit.code
}

fn read_gallery(file: cli.FileOrDash) -> Gallery {
  bytes = io.reader_or_stdin(file.path()).read_all()
  text = bytes.utf8()
    else fail Mistake { line_number: none, message: "the gallery isn't UTF-8 text" }
  parser.parse(text)
}

fn print_reports(gallery: Gallery, top: Count) -> Exit {
  // Each screen's report is printed, in order, with a blank line between them.
  claim if succeeds {
    io.printed() == range_list(0, gallery.screens.size).flat_map(
      index => (if index > 0 { "\n" } else { "" }).bytes
        + report.for_screen(gallery.photos, gallery.screens[index], top).text
    )
  }

  claim if succeeds {
    result
      == if every screen in gallery.screens { has_layout(gallery.photos, screen) } {
        :success
      } else {
        :no_layout
      }
  }

  var exit = Exit.success
  io.with_stdout(print => {
    for index, screen in gallery.screens {
      found = report.for_screen(gallery.photos, screen, top)
      if index > 0 { print("\n") }
      print(found.text)
      if not found.has_layout { exit = :no_layout }
    }
  })

  exit
}

fn describe(mistake: Mistake) -> Text {
  if mistake.line_number is some(number) { return "line {number}: {mistake.message}" }
  mistake.message
}

// Prints the message on standard error, with any control characters escaped, and returns the code.
fn complain(exit: Exit, message: Str) -> u8 {
  io.report(exit.code, "rowbreaks: {system.unquoted_line(message)}")
}
