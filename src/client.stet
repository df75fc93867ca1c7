// A simulated client, which has one request at a time, and tries it at one server after another
// until it hears that it has landed. It knows how many servers there are, and nothing else of them.
import random { Rng }
import ./store { Submission }
import ./tries { TryId }
import ./writer { Answer }

// These are in ticks. A client doesn't wait longer and longer, since after a failover that would
// serve last those who have waited most. It gives up on a try before the standbys give up on the
// leader, so that one lost message seldom leads to a takeover.
const min_try_timeout = 45
const max_try_timeout = 50
const rest_between_rounds = 10

// A request that isn't yet known to have landed.
type Outstanding {
  submission: Submission,
  started_at: Int,
  // The server that each of its tries went to.
  tries: Map<TryId, Size> = Map(),
  latest_try: TryId? = none,
  retry_at: Int,
}

pub type Client {
  number: Size,
  server_count: Size,
  // Where its latest try went, or where its next request will go first.
  server: Size,
  request_count: Size = 0,
  outstanding: Outstanding? = none,
  pub readonly longest_wait: Int = 0,
}

pub fn Client.new(number: Size, server_count: Size, first_server: Size) -> Client {
  Client { number, server_count, server: first_server }
}

pub fn Client.is_waiting(self) -> Bool { @outstanding is not none }

pub fn Client.start_request(edit self, take edits: List<Text>, now: Int) {
  require not @is_waiting()

  @request_count += 1
  submission = Submission("c{@number}-{@request_count}", edits)
  @outstanding = Outstanding { submission, started_at: now, retry_at: now }
}

// Makes a try if one is due. `send` takes it to the server with that index, and returns its id.
pub fn Client.work(edit self, edit rng: Rng, now: Int, send: fn(Submission, Size) -> TryId) {
  edit request = @outstanding else return
  if now < request.retry_at { return }

  if request.latest_try is not none { @server = (@server + 1) % @server_count }
  try_id = send(request.submission, @server)
  request.tries[try_id] = @server
  request.latest_try = try_id
  request.retry_at = now + rng.between(min_try_timeout, max_try_timeout)
}

// An answer can be late, and so be to an earlier try, or even to an earlier request.
pub fn Client.hear(edit self, try_id: TryId, answer: Answer, now: Int) {
  edit request = @outstanding else return
  server = request.tries.get(try_id) else return
  match answer {
    :acknowledged(_) | :already(_) => {
      @longest_wait = max(@longest_wait, now - request.started_at)
      @server = server
      @outstanding = none
    }
    :not_leader | :conflicts(_) | :rejected => if request.latest_try == try_id {
      has_ended_round = request.tries.size % @server_count == 0
      request.retry_at = if has_ended_round { now + rest_between_rounds } else { now }
    }
  }
}
