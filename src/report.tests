import ./model { screen_600, squares }

test "names the photos on each side of an unavoidable break" {
  expect breaks_section(Rows(squares(6), screen_600(300, 300)))
    == "  Unavoidable breaks:\n    between p1 and p2\n    between p3 and p4\n"
  expect breaks_section(Rows(squares(6), screen_600(200, 300))) == "  Unavoidable breaks: none\n"
}

fn shown(written: Str) -> Text { name(Photo { name: written, width: 1, height: 1 }) }

test shown {
  "IMG_01.jpg"    => "IMG_01.jpg"
  "pier, at dusk" => "'pier, at dusk'"
  "a\u{1b}[2J"    => "'a\u{FFFD}[2J'"
}
