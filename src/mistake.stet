// What can be wrong with a line of a script, whether it's found by reading or by playing.

pub table Problem    | message: Str {
  // The line can't be read.
  unknown_step       | "this isn't a step that a script can have"
  bad_interval       | "checkpoint-every needs a whole number, of 1 or more"
  late_interval      | "checkpoint-every has to come before the first step"
  bad_name           | "a server's name can have only letters, digits, - and _"
  bad_request        | "a request's name can have only letters, digits, - and _"
  bad_edit           | "an edit can't have a control character"
  bad_slot           | "clear needs a whole number, from 0 up to the number of entries replayed"
  bad_operation      | "expected create, read, list or delete"
  // The server can't take the step, given what has happened so far. These follow its name.
  paused             | "is paused"
  awake              | "isn't paused"
  stopped            | "has stopped, and can only crash and start again"
  not_leader         | "isn't a leader"
  leader             | "is a leader"
  not_replayed       | "hasn't replayed that many entries"
  name_used          | "has replayed a batch with that name"
  nothing_to_release | "has no delayed request"
}

pub data Mistake { line_number: Size, server: Text? = none, problem: Problem }

pub fn Mistake.message(self) -> Text {
  subject = if @server is some(name) { "{name} " } else { "" }
  "line {@line_number}: {subject}{@problem.message}"
}
