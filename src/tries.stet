// Each try that a client has made of a named request, and the answers that writers have given.
import ./safety { conflicts_at, has_landed_at }
import ./store { Entry, Submission, WriterId }
import ./writer { Answer, Verdict }

pub type TryId = Size
pub type ResponseId = Size

// One try of a request, with the first answer that reached its client. `writer` is the one that
// gave that answer, or until then the one that the try was sent to.
pub data Try { submission: Submission, writer: WriterId, answer: Answer? = none }

// An answer that a writer has given. It may never reach the client.
pub data Response { try_id: TryId, writer: WriterId, answer: Answer }

pub spec fn is_true_answer(answer: Answer, submission: Submission, history: [Entry]) -> Bool {
  match answer {
    :acknowledged(slot) | :already(slot) => has_landed_at(submission.batch, slot, history)
    :conflicts(slot) => conflicts_at(submission.batch, slot, history)
    :not_leader | :rejected => true
  }
}

// The claims on `Journal` say that these answers are true of its cluster.
pub type Tries {
  // These two are in the order in which they were made, and an id is a position.
  pub readonly made: List<Try> = [],
  pub readonly responses: List<Response> = [],
  // The try that each writer is writing a batch for.
  pub readonly serving: Map<WriterId, TryId> = Map(),
}

pub fn Tries.new() -> Tries { Tries {} }

pub fn Tries.add(edit self, submission: Submission, id: WriterId) -> TryId {
  @made.push(Try { submission, writer: id })
  @made.size - 1
}

pub fn Tries.respond(edit self, try_id: TryId, id: WriterId, answer: Answer) {
  @responses.push(Response { try_id, writer: id, answer })
}

pub fn Tries.start_serving(edit self, try_id: TryId, id: WriterId) { @serving[id] = try_id }

// Responds to the try that the writer's batch was for, if it was for one.
pub fn Tries.finish_serving(edit self, id: WriterId, verdict: Verdict) {
  try_id = @serving.swap_remove(id) else return
  answer: Answer = if verdict.is_accepted { :acknowledged(verdict.write.slot) } else { :rejected }
  @respond(try_id, id, answer)
}

// The writer is gone, so the try that it was serving gets no response.
pub fn Tries.forget_writer(edit self, id: WriterId) { @serving.swap_remove(id) }

// A response reaches its client. Returns false, and does nothing, if its try already has an answer.
pub fn Tries.hear(edit self, id: ResponseId) -> Bool {
  response = @responses[id]
  edit answered = @made[response.try_id]
  if answered.answer is not none { return false }
  answered.writer = response.writer
  answered.answer = response.answer
  true
}
