// A batch keeps exactly its edits, from its line in a script to each place in the report.
import server/scenarios
import ../main { expect_report }

test "a write step orders all of its edits" with scenarios {
  script = "take-over ann\nwrite ann zoom move move crop blur align tint undo move export\n"
  expect_report(script, """
    Accepted history
      log/0  ann's takeover
      log/1  ann's batch [zoom move move crop blur align tint undo move export]
    Uncertain writes
      none
    At the end
      batches: 1 acknowledged, 0 rejected
      writers: ann (leader)
      store: log/0 log/1

    """)
}

test "the report prints a batch's edits in their order" with scenarios {
  script = "take-over ann\nlose-reply ann\nwrite ann zoom crop zoom align\n"
  expect_report(script, """
    Accepted history
      log/0  ann's takeover
      log/1  ann's batch [zoom crop zoom align]
    Uncertain writes
      log/1  ann's batch [zoom crop zoom align]: in the history
        reply lost; read its own entry; acknowledged
    At the end
      batches: 1 acknowledged, 0 rejected
      writers: ann (leader)
      store: log/0 log/1

    """)
}

// Few enough that they repeat. The last two look alike, but are spelled differently.
const tricky_edits: List<Text> = [
  "zoom",
  "Zoom",
  "align",
  "10",
  "9",
  "#00ff00",
  "c#",
  "##",
  "a,b;c",
  "[x]",
  "\"q\"",
  "write",
  "\u{e9}",
  "e\u{301}",
]

// A tricky edit, or a word of any characters that can be printed.
type Edit = tricky(u8) | other(Text)

fn Edit.word(self) -> Text {
  match self {
    :tricky(choice) => tricky_edits[Int(choice) % tricky_edits.size]
    :other(text) => {
      var word = ""
      for char in text.chars {
        if char != ' ' and not char.is_unsafe_to_print() { word.push_char(char) }
      }

      if word == "" or word == "#" { "x" } else { word }
    }
  }
}

// Has a batch printed in each place that can show one: in the history, as a write that won, as one
// that lost, as the winner that another lost to, and as one that was never stored.
fn expect_edits_kept(won: Str, lost: Str) {
  script = """
    take-over ann
    pause-before cy create
    take-over cy
    lose-reply ann
    write ann {won}
    pause-after cy create
    wake cy
    crash cy
    take-over bob
    lose-reply ann
    write ann {lost} # too late
    pause-before bob create
    write bob {lost}
    crash bob
    """
  expect_report(script, """
    Accepted history
      log/0  ann's takeover
      log/1  ann's batch [{won}]
      log/2  bob's takeover
    Uncertain writes
      log/1  ann's batch [{won}]: in the history
        reply lost; read its own entry; acknowledged
      log/1  cy's takeover: lost to ann's batch [{won}]
        writer crashed
      log/2  ann's batch [{lost}]: lost to bob's takeover
        reply lost; read a rival's entry; rejected
      log/3  bob's batch [{lost}]: never stored
        writer crashed
    At the end
      batches: 1 acknowledged, 1 rejected
      writers: ann (stopped), cy#2 (standby), bob#2 (standby)
      store: log/0 log/1 log/2

    """)
}

type Edits = List<Edit> where it.size > 0

test "a batch is printed with exactly the edits that its step gave" (won: Edits, lost: Edits)
    with scenarios {
  expect_edits_kept(
    won.map(each_edit => each_edit.word()).join(" "),
    lost.map(each_edit => each_edit.word()).join(" "),
  )
}

test "a request keeps exactly its edits, and any others conflict with it" (
  first: Edits,
  second: Edits,
) with scenarios {
  landed = first.map(each_edit => each_edit.word()).join(" ")
  other = second.map(each_edit => each_edit.word()).join(" ")
  script =
    "take-over ann\nsubmit ann r {landed}\nsubmit ann r {other}\nsubmit ann r {landed} # again"
  answer = if other == landed { "already at" } else { "conflicts with" }
  expect_report(script, """
    Accepted history
      log/0  ann's takeover
      log/1  ann's batch r [{landed}]
    Uncertain writes
      none
    Requests
      r: at log/1
        ann: acknowledged at log/1; ann: {answer} log/1; ann: already at log/1
    At the end
      batches: 1 acknowledged, 0 rejected
      writers: ann (leader)
      store: log/0 log/1

    """)
}

test "a batch with many edits, and a long one, is printed whole" with scenarios {
  many = List.filled_by(1000, at => tricky_edits[at / 2 % tricky_edits.size]).join(" ")
  long = "{many} {many.replace(" ", "")}"
  expect_edits_kept(long, "{long} undo")
}
