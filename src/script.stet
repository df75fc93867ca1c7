// Reads a script, which says line by line what each server is asked to do and what goes wrong.
import ./mistake { Mistake, Problem }
import ./store { Request, Slot, Submission, unnamed }
import ./writer { Interval, Order, default_interval }

pub type Operation = create | read | list | delete

pub fn operation_of(request: Request) -> Operation {
  match request {
    :create(_, _) => :create
    :read(_) => :read
    :list => :list
    :delete(_) => :delete
  }
}

// What the network does to a server's next create.
pub type Fault = lose_request | lose_reply | delay_request

// Where a server will pause: just before or just after it sends its next request of some kind. That
// request is served at once, unless a fault strikes it.
pub type Breakpoint = before(Operation) | after(Operation)

pub type Action =
  | order(Order)
  | submit(Submission)  // one try of a request
  | fault(Fault)
  | release  // its delayed requests arrive
  | pause
  | pause_at(Breakpoint)
  | wake
  | crash

pub data Step { line_number: Size, server: Text, action: Action }
pub data Script { checkpoint_interval: Interval = default_interval, steps: List<Step> = [] }

// The edits are all the words from `start`, as far as a `#` that stands by itself.
spec fn are_edits_of(edits: [Text], words: [Str], start: Size) -> Bool {
  end = start + edits.size
  end <= words.size
    and (every at, given in edits { given == words[start + at] and given != "#" })
    and (end == words.size or words[end] == "#")
}

spec fn has_edits(words: [Str]) -> Bool {
  words.size > 0 and (words[0] == "write" or words[0] == "submit")
}

// The action has exactly the edits of this `write` or `submit`, and a name only from a `submit`.
spec fn is_action_of(action: Action, words: [Str]) -> Bool {
  match action {
    :order(:append(batch)) =>
      words[0] == "write" and batch.name is none and are_edits_of(batch.edits, words, 2)
    :submit(submission) => {
      words[0] == "submit"
        and are_edits_of(submission.batch.edits, words, 3)
        and submission.batch.name is some(name)
        and name.value == words[2]
    }
    else => false
  }
}

// If the line is a `write` or a `submit`, then it has a step, which does just what it says.
spec fn keeps_edits(steps: [Step], line_number: Int, words: [Str]) -> Bool {
  if has_edits(words) {
    any step in steps {
      step.line_number == line_number and is_action_of(step.action, words)
    }
  }
}

pub fn parse(text: Str) -> Script {
  claim if succeeds {
    every index, line in with_lf_endings(text).lines() {
      keeps_edits(result.steps, index + 1, line.words().list())
    }
  }

  lf_text = with_lf_endings(text)
  var script = Script {}
  for index, line in lf_text.lines() {
    // A later line never changes the step of an earlier one.
    invariant every done, earlier in lf_text.lines()[..index] {
      keeps_edits(script.steps, done + 1, earlier.words().list())
    }

    words = line.words().list()
    add_line(edit script, index + 1, without_comment(words)) catch problem {
      fail Mistake { line_number: index + 1, problem }
    }
  }

  script
}

// A bare CR ends a line of a script, though `lines` doesn't split there.
fn with_lf_endings(text: Str) -> Text { text.replace("\r\n", "\n").replace("\r", "\n") }

// A comment starts at a `#` that begins the line's first word, or that's a word by itself.
fn without_comment(words: [Str]) -> [Str] {
  if words.first() is some(first) and first.starts_with("#") { return words[..0] }
  words[..words.find("#") else words.size]
}

fn add_line(edit script: Script, line_number: Size, words: [Str]) {
  claim (old script.steps).is_prefix_of(script.steps)
  claim if succeeds and has_edits(words) and not words.has("#") {
    script.steps.last() is some(step)
      and step.line_number == line_number
      and is_action_of(step.action, words)
  }

  match words {
    [] => {}
    ["checkpoint-every", number] => {
      if not script.steps.is_empty() { fail Problem.late_interval }
      count = number.to_int() else fail Problem.bad_interval
      script.checkpoint_interval = Interval.of(count) else fail Problem.bad_interval
    }
    [verb, server, ..] => {
      action = parse_action(verb, words[2..])
      if not server.bytes.all(is_name_byte) { fail Problem.bad_name }
      script.steps.push(Step { line_number, server, action })
    }
    else => fail Problem.unknown_step
  }
}

fn is_name_byte(byte: u8) -> Bool { byte.is_letter() or byte.is_digit() or byte is '-' | '_' }

fn parse_action(verb: Str, rest: [Str]) -> Action {
  match (verb, rest) {
    ("take-over", []) => :order(:take_over)
    ("follow", []) => :order(:follow)
    ("write", [_, ..]) => :order(:append(unnamed(rest.map(parse_edit))))
    ("submit", [name, _, ..]) =>
      :submit(Submission(parse_request_name(name), rest[1..].map(parse_edit)))
    ("clear", [number]) => :order(:clear(parse_slot(number)))
    ("lose-request", []) => :fault(:lose_request)
    ("lose-reply", []) => :fault(:lose_reply)
    ("delay-request", []) => :fault(:delay_request)
    ("release", []) => :release
    ("pause", []) => :pause
    ("pause-before", [word]) => :pause_at(:before(parse_operation(word)))
    ("pause-after", [word]) => :pause_at(:after(parse_operation(word)))
    ("wake", []) => :wake
    ("crash", []) => :crash
    else => fail Problem.unknown_step
  }
}

fn parse_request_name(word: Str) -> Text {
  if not word.bytes.all(is_name_byte) { fail Problem.bad_request }
  word
}

fn parse_edit(word: Str) -> Text {
  if word.chars.any(char => char.is_unsafe_to_print()) { fail Problem.bad_edit }
  word
}

fn parse_slot(word: Str) -> Slot {
  number = word.to_int() else fail Problem.bad_slot
  Slot.of(number) else fail Problem.bad_slot
}

fn parse_operation(word: Str) -> Operation {
  Operation.from_name(word) else fail Problem.bad_operation
}
