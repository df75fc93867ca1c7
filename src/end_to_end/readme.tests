// The examples in README.md run as they're shown.
import server/scenarios { run_command }
import ../main { lost_replies, retry, with_tool }

const readme: [u8] = embed "../../README.md"

// Returns the text as a block of code in Markdown, with the blank lines around it.
fn as_block(text: Str) -> Text {
  lines = text.trim().lines().map(line => if line.is_empty() { "" } else { "    {line}" })
  "\n\n{lines.join("\n")}\n\n"
}

test "the README shows each of its scripts whole, with the report that it prints" with scenarios {
  script = each(lost_replies, retry).utf8() else panic("it isn't UTF-8")
  with_tool(() => {
    expect readme.contains(as_block(script))
    expect readme.contains(as_block(run_command("play -", input: script).stdout))
  })
}
