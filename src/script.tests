fn action_in(line: Str) -> Action { parse(line).steps[0].action }

test action_in {
  "take-over ann"                 => :order(:take_over)
  "follow ann"                    => :order(:follow)
  "write ann logo  menü"          => :order(:append(unnamed(["logo", "menü"])))
  "submit ann R-1_b #f00 a a # b" => :submit(Submission("R-1_b", ["#f00", "a", "a"]))
  "clear ann 0"                   => :order(:clear(0))
  "clear ann 12 # at night"       => :order(:clear(12))
  "lose-request ann"              => :fault(:lose_request)
  "lose-reply ann"                => :fault(:lose_reply)
  "delay-request ann"             => :fault(:delay_request)
  "release ann"                   => :release
  "pause ann"                     => :pause
  "pause-before ann delete"       => :pause_at(:before(:delete))
  "pause-after ann list"          => :pause_at(:after(:list))
  "wake ann"                      => :wake
  "crash ann"                     => :crash
}

expect parse("wake Ann-2_b").steps[0].server == "Ann-2_b"

test "comments and blank lines are skipped, but counted" {
  expect parse("") == Script { checkpoint_interval: 8, steps: [] }
  expect parse("# A script\r\ncheckpoint-every 2\r\n\r\n\twake ann  # at last") == Script {
    checkpoint_interval: 2,
    steps: [Step { line_number: 4, server: "ann", action: :wake }],
  }
}

fn mistake_in(text: Str) -> Mistake? {
  _ = parse(text) catch mistake { return mistake }
  none
}

fn problem_in(text: Str) -> Problem? { mistake_in(text)?.problem }

test problem_in {
  "dance ann"                             => :unknown_step
  "wake"                                  => :unknown_step
  "wake ann bob"                          => :unknown_step
  "write ann"                             => :unknown_step
  "write ann a\u{1b}b"                    => :bad_edit
  "submit ann"                            => :unknown_step
  "submit ann r1"                         => :unknown_step
  "submit ann r1 # logo"                  => :unknown_step
  "submit ann r1 a\u{1b}b"                => :bad_edit
  "submit ann #r1 logo"                   => :bad_request
  "submit ann menü logo"                  => :bad_request
  "submit ann! r1 logo"                   => :bad_name
  "clear ann"                             => :unknown_step
  "clear ann 1 2"                         => :unknown_step
  "clear ann -1"                          => :bad_slot
  "clear ann 1.5"                         => :bad_slot
  "clear ann log/1"                       => :bad_slot
  "clear ann 9223372036854775807"         => :bad_slot
  "clear ann 99999999999999999999"        => :bad_slot
  "wake ann!"                             => :bad_name
  "pause-after ann lunch"                 => :bad_operation
  "checkpoint-every 0"                    => :bad_interval
  "checkpoint-every 99999999999999999999" => :bad_interval
  "wake ann\ncheckpoint-every 2"          => :late_interval
}

expect parse("\n\ndance ann") fails Mistake { line_number: 3, server: none, problem: :unknown_step }

const steps_without_edits: List<Text> = [
  "checkpoint-every 12",
  "take-over ann",
  "pause-after a list",
  "clear ann 12",
]

test "a # in any word of a step isn't a comment, unless it begins the line" {
  line = each(steps_without_edits)
  for at in 1..=line.size {
    expect parse("{line[..at]}#{line[at..]}") fails Mistake { .. }
  }
}

test "a comment changes nothing, whatever it says" (remark: Text) {
  said = remark.replace("\n", " ").replace("\r", " ")
  for line in steps_without_edits + ["write ann #1 logo c#"] {
    for blank in [" ", "\t", " \t "] {
      expect parse("{line}{blank}#{blank}{said}") == parse(line)
      expect parse("{line}{blank}#\r\n#{said}\n{blank}#{line}") == parse(line)
    }
  }
}

table Ending | text: Str {
  lf         | "\n"
  crlf       | "\r\n"
  cr         | "\r"
}

// What other programs take for the end of a line.
const other_breaks = "\u{b}\u{c}\u{1c}\u{1d}\u{1e}\u{85}\u{2028}\u{2029}"

table Line | text: Str {
  blank    | ""
  comment  | "#a{other_breaks}crash ann"
  wake     | "wake ann"
  remarked | "pause ann # {other_breaks} a"
  write    | "write ann a\u{c}b"
}

table action_of(line: Line) -> Action? {
  :blank or :comment => none
  :wake              => :wake
  :remarked          => :pause
  :write             => :order(:append(unnamed(["a", "b"])))
}

test "LF, CRLF and CR each end one line, in any mix, and nothing else does" (
  lines: List<(Line, Ending)>,
  has_byte_order_mark: Bool,
) {
  var text = if has_byte_order_mark { "\u{feff}" } else { "" }, steps = List<Step>()
  for index, (line, ending) in lines {
    // Without a space between them, these two endings would be one CRLF.
    if text.ends_with("\r") and line is :blank and ending is :lf { text.add(" ") }
    text.add("{line.text}{ending.text}")
    if action_of(line) is some(action) {
      steps.push(Step { line_number: index + 1, server: "ann", action })
    }
  }

  expect parse(text) == Script { steps }
  expect mistake_in("{text}dance")?.line_number == lines.size + 1
}
