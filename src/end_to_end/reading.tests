// How a script's text is read: its comments, its line endings and its words.
import server/scenarios { run_command }
import ../main { expect_report, failure, long_pause, lost_replies, retry, with_tool, won_after_all }

test "a # that's part of a word stays in its edit" with scenarios {
  script = "take-over ann\nwrite ann color-#ff0000 logo\nwrite ann fill #00ff00 font-c#\n"
  expect_report(script, """
    Accepted history
      log/0  ann's takeover
      log/1  ann's batch [color-#ff0000 logo]
      log/2  ann's batch [fill #00ff00 font-c#]
    Uncertain writes
      none
    At the end
      batches: 2 acknowledged, 0 rejected
      writers: ann (leader)
      store: log/0 log/1 log/2

    """)
}

test "a comment starts at a # that begins its line, or is a word by itself" with scenarios {
  script = "#no space\n  ## indented\ntake-over ann\t# she leads\n"
    + "write ann #1 logo # then #2 title\nwrite ann title #\n"
  expect_report(script, """
    Accepted history
      log/0  ann's takeover
      log/1  ann's batch [#1 logo]
      log/2  ann's batch [title]
    Uncertain writes
      none
    At the end
      batches: 2 acknowledged, 0 rejected
      writers: ann (leader)
      store: log/0 log/1 log/2

    """)
}

test "a bare CR ends a line, also in a comment and among other endings" with scenarios {
  script = "# an old file\rtake-over ann\rwrite ann a # a note\rwrite ann b\r\n"
    + "write ann c\rwrite ann d\n"
  expect_report(script, """
    Accepted history
      log/0  ann's takeover
      log/1  ann's batch [a]
      log/2  ann's batch [b]
      log/3  ann's batch [c]
      log/4  ann's batch [d]
    Uncertain writes
      none
    At the end
      batches: 4 acknowledged, 0 rejected
      writers: ann (leader)
      store: log/0 log/1 log/2 log/3 log/4

    """)
}

test "a bare CR counts in a mistake's line number" with scenarios {
  with_tool(() => {
    expect run_command("play -", input: "take-over ann\r\n\rwrite bob a\n")
      == failure(1, "line 3: bob isn't a leader")
  })
}

test "a script gives the same report or mistake, whichever line ending it's saved with"
    with scenarios {
  saved = each(lost_replies, long_pause, retry, won_after_all).utf8() else panic("it isn't UTF-8")
  script = "{saved}{each("", "\nwake ann\n", "\n\ndance")}"
  with_tool(() => {
    expected = run_command("play -", input: script)
    for ending in ["\r\n", "\r"] {
      expect run_command("play -", input: script.replace("\n", ending)) == expected
    }
  })
}

test "a script can't name a later life of a server" with scenarios {
  with_tool(() => {
    expect run_command("play -", input: "take-over ann\ncrash ann\ntake-over ann#2\n")
      == failure(1, "line 3: a server's name can have only letters, digits, - and _")
  })
}

test "a request's name is spelled like a server's" with scenarios {
  with_tool(() => {
    expect run_command("play -", input: "take-over ann\nsubmit ann r#1 draw-logo\n")
      == failure(1, "line 2: a request's name can have only letters, digits, - and _")
  })
}

test "an edit can't have a direction mark" with scenarios {
  with_tool(() => {
    expect run_command("play -", input: "take-over ann\nwrite ann a\u{200f}b\n")
      == failure(1, "line 2: an edit can't have a control character")
  })
}
