// Client 2 of a cluster with three servers, and each try that it has made, with its server.
type Bench { client: Client = Client.new(2, 3, 1), sent: List<(Submission, Size)> = [] }

// Returns the server that the client tried in this tick, if any.
fn Bench.tick(edit self, now: Int) -> Size? {
  var rng = random.new(u64(now))
  before = @sent.size
  @client.work(edit rng, now, (submission, server) => {
    @sent.push((submission, server))
    @sent.size - 1
  })

  @sent.get(before)?.1
}

fn after_first_try() -> Bench {
  var bench = Bench {}
  expect bench.tick(0) is none
  bench.client.start_request(["logo"], 100)
  expect bench.tick(100) == 1
  bench
}

test "after a refusal, a client tries the same request at the next server, and rests after each round" {
  var bench = after_first_try()
  refusal: Answer = each(:not_leader, :rejected, :conflicts(1))
  for try_id, server in [2, 0] {
    bench.client.hear(try_id, refusal, 103)
    expect bench.tick(103) == server
  }

  bench.client.hear(2, refusal, 106)
  expect bench.tick(115) is none
  expect bench.tick(116) == 1
  expect bench.sent.all(((submission, _)) => submission == Submission("c2-1", ["logo"]))
}

test "after silence it moves on too, and a late refusal then brings no extra try" {
  var bench = after_first_try()
  expect bench.tick(144) is none
  expect bench.tick(150) == 2
  bench.client.hear(0, :not_leader, 151)
  expect bench.tick(194) is none
}

test "a late answer to any of its tries ends the wait, and the next request goes to that server" {
  var bench = after_first_try()
  _ = bench.tick(150)
  bench.client.hear(0, each(:acknowledged(1), :already(1)), 160)
  expect not bench.client.is_waiting() and bench.client.longest_wait == 60
  expect bench.tick(300) is none

  bench.client.start_request(["menu"], 300)
  expect bench.tick(300) == 1
  expect bench.sent[2].0 == Submission("c2-2", ["menu"])
  bench.client.hear(2, :acknowledged(2), 310)
  expect bench.client.longest_wait == 60
}

test "a late answer about an earlier request doesn't end the wait for this one" {
  var bench = after_first_try()
  _ = bench.tick(150)
  bench.client.hear(1, :already(1), 153)
  bench.client.start_request(["menu"], 153)
  _ = bench.tick(153)
  bench.client.hear(0, :acknowledged(1), 154)
  expect bench.client.is_waiting()
}
