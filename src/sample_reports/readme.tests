// The examples in README.md run as it shows them.
import server/scenarios
import ../main { expect_output }

const readme: [u8] = embed "../../README.md"
const coast: [u8] = embed "../../examples/coast.txt"
const phone: [u8] = embed "../../examples/phone.txt"

// The text of the README's fenced block with this index.
fn block(index: Size) -> Text {
  readme.utf8_lossy().split_text("```\n").list()[2 * index + 1]
}

test "the README shows the first gallery and its report" with scenarios {
  expect block(0) == coast.utf8_lossy()
  expect_output("--top 2 -", block(0), 1, block(1))
}

test "the README shows the phone's screen and its report" with scenarios {
  expect phone.starts_with(block(2))
  expect_output("--top 1 -", phone.utf8_lossy(), 0, block(3))
}
