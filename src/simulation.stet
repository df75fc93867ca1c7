// Runs a cluster on a clock, with faults that a seed chooses. The same settings give the same run.
import cli
import random { Rng }
import ./client { Client }
import ./cluster { PacketId }
import ./journal { Journal }
import ./run { Driver, Run }
import ./store { WriterId, unnamed }
import ./tries { ResponseId, TryId }
import ./writer { Interval, Order, default_interval }

pub type ServerCount = Int where it >= 1
pub type ClientCount = Int where 0 <= it <= 100
pub type Percent = Int where 0 <= it <= 100
pub type PerThousand = Int where 0 <= it <= 1000

pub data Settings {
  seed: u64 = 1,  // chooses the faults
  servers: ServerCount = 3,
  clients: ClientCount = 0,  // with any, leaders write only what they submit
  ticks: Size = 600,  // how long to run. A message takes 1 or 2
  checkpoint_every: Interval = default_interval,  // entries between checkpoints
  loss: Percent = 5,  // percent of messages lost
  late: Percent = 2,  // percent of the rest that are late or get a late copy
  pauses: PerThousand = 3,  // a server's long pauses per 1,000 ticks
  crashes: PerThousand = 1,  // a server's crashes per 1,000 ticks
}

pub Settings is cli.Cli

// These are in ticks. The rules are safe whatever they are, and they only affect progress.
const reply_timeout = 6
const follow_period = 10
const min_patience = 50  // A standby takes over if it finds that the log has been quiet this long.
const max_patience = 60
const small_cluster = 10  // A client can try this many servers in that time.
const ticks_per_try = 5
const min_long_wait = 20  // for a pause, or a late message
const max_long_wait = 300

const server_names: List<Text> = ["ann", "bob", "cy", "dee", "eve", "fay", "gus", "hal"]
const verbs: List<Text> = ["add", "move", "resize", "color", "hide"]
const shapes: List<Text> = ["logo", "title", "menu", "photo", "button"]

// The host of one writer, with the timers that the writer doesn't have.
type Server {
  name: Text,
  life: Size,
  id: WriterId,
  patience: Int,
  ticket: Size = 0,
  sent_at: Int = 0,  // when that ticket's request was sent
  followed_at: Int? = none,
  log_size: Size = 0,
  grew_at: Int,  // when its log reached that size
  inbox: Deque<TryId> = Deque(),
}

// What a server does in one tick. It retires when its writer has stopped, and starts a new one.
type Turn = sleep | wake | retire | crash | pause | work

// A message from a client to the server with this index, or back.
type Letter = request(TryId, Size) | response(ResponseId)

// What the network does with a message that has just been sent.
type Fate =
  | lost
  | arrives(Int)
  | copied(Int)  // A copy arrives then, and the message itself has yet to meet its fate.

type Simulation {
  settings: Settings,
  rng: Rng,
  record: Journal,
  servers: List<Server> = [],
  // When each writer wakes, if it's paused, by its id. It's a list since every tick looks at it.
  wakes_at: List<Int?> = [],
  arrivals: Map<PacketId, Int> = Map(),
  clients: List<Client> = [],
  // The index of the client that made each try.
  senders: List<Size> = [],
  // Each letter that's on its way, with the time that it arrives.
  mail: List<(Int, Letter)> = [],
  next_response: ResponseId = 0,
  now: Int = 0,
}

pub fn simulate(settings: Settings) -> Run {
  var simulation = Simulation.new(settings)
  for _ in 0..settings.ticks { simulation.tick() }
  if settings.clients > 0 { simulation.finish_requests() }
  simulation.finish()
  driver = simulation.driver()
  Run { record: simulation.record, driver }
}

fn Simulation.new(settings: Settings) -> Simulation {
  record = Journal.new(settings.checkpoint_every)
  var simulation = Simulation { settings, rng: random.new(settings.seed), record }
  for index in 0..settings.servers {
    name = server_names.get(index) else "server{index + 1}"
    server = simulation.boot(name, 1)
    simulation.servers.push(server)
  }

  for number in 1..=settings.clients {
    first_server = simulation.rng.below(settings.servers)
    simulation.clients.push(Client.new(number, settings.servers, first_server))
  }

  simulation.servers[0].order(:take_over, edit simulation.record)
  simulation
}

fn Simulation.tick(edit self) {
  @deliver_arrivals()
  @deliver_mail()
  for index in 0..@servers.size { @run_server(index) }
  for index in 0..@clients.size { @run_client(index) }
  @launch_packets()
  @post_responses()
  @now += 1
}

fn Simulation.boot(edit self, name: Str, life: Size) -> Server {
  id = @record.start(journal.writer_name(name, life))
  @wakes_at.push(none)
  patience = @rng.between(min_patience, max_patience) + extra_patience(@settings)
  Server { name, life, id, patience, grew_at: @now }
}

// With clients, the log is also quiet while they look for the leader. Standbys have to allow for
// that, or in a large cluster each leader would be replaced before it was found.
fn extra_patience(settings: Settings) -> Int {
  if settings.clients == 0 { 0 } else { ticks_per_try * max(settings.servers - small_cluster, 0) }
}

fn Simulation.happens(edit self, times: Int, out_of: Int) -> Bool { @rng.below(out_of) < times }

fn Simulation.after_long_wait(edit self) -> Int {
  @now + @rng.between(min_long_wait, max_long_wait)
}

fn Simulation.choose_fate(edit self) -> Fate {
  if @happens(@settings.loss, 100) { return :lost }
  if not @happens(@settings.late, 100) { return :arrives(@now + @rng.between(1, 2)) }

  // Half of the time it's an extra copy that's late, as when a proxy tries again.
  time = @after_long_wait()
  if @happens(1, 2) { :copied(time) } else { :arrives(time) }
}

// Decides what becomes of each packet that has just been sent.
fn Simulation.launch_packets(edit self) {
  for id in @record.cluster.packets.keys() {
    if @arrivals.has(id) { continue }
    match @choose_fate() {
      :lost => @record.lose(id)
      :arrives(time) => @arrivals[id] = time
      :copied(time) => {
        @arrivals[id] = time
        @record.duplicate(id)
      }
    }
  }
}

fn Simulation.post(edit self, letter: Letter) {
  loop {
    match @choose_fate() {
      :lost => return
      :arrives(time) => return @mail.push((time, letter))
      :copied(time) => @mail.push((time, letter))
    }
  }
}

fn Simulation.post_responses(edit self) {
  for id in @next_response..@record.tries.responses.size { @post(:response(id)) }
  @next_response = @record.tries.responses.size
}

fn Simulation.deliver_mail(edit self) {
  var due = @mail.filter(((time, _)) => time <= @now)
  @mail.retain(((time, _)) => time > @now)
  @rng.shuffle(edit due)
  for (_, letter) in due {
    match letter {
      :request(try_id, server) => @servers[server].inbox.push_back(try_id)
      :response(id) => if @record.hear(id) {
        response = @record.tries.responses[id]
        @clients[@senders[response.try_id]].hear(response.try_id, response.answer, @now)
      }
    }
  }
}

fn Simulation.run_client(edit self, index: Size) {
  if not @clients[index].is_waiting() and @now < @settings.ticks {
    @clients[index].start_request(any_edits(edit @rng), @now)
  }

  var letter: Letter? = none
  @clients[index].work(edit @rng, @now, (submission, server) => {
    try_id = @record.add_try(submission, @servers[server].id)
    @senders.push(index)
    letter = :request(try_id, server)
    try_id
  })

  if letter is some(sent) { @post(sent) }
}

// A paused server's packets wait for it, whichever way they're going.
fn Simulation.deliver_arrivals(edit self) {
  var due = @arrivals
    .filter((id, time) => {
      time <= @now and @wakes_at[@record.cluster.packets[id].writer] is none
    })
    .keys()

  @rng.shuffle(edit due)
  for id in due {
    @arrivals.swap_remove(id)
    _ = @record.deliver(id)
  }
}

fn Simulation.run_server(edit self, index: Size) {
  id = @servers[index].id
  match @choose_turn(id) {
    :sleep => {}
    :wake => @wakes_at[id] = none
    :retire => {
      @servers[index].serve(edit @record)  // It turns away whoever was waiting.
      @restart(index)
    }
    :crash => @restart(index)
    :pause => @wakes_at[id] = @after_long_wait()
    :work => @servers[index].work(edit @record, edit @rng, @now, has_clients: @settings.clients > 0)
  }
}

// A seed's run depends on which draws are made here, and on their order.
fn Simulation.choose_turn(edit self, id: WriterId) -> Turn {
  if @wakes_at[id] is some(time) {
    return if time > @now { :sleep } else { :wake }
  }

  if @record.cluster.writers[id].role is :stopped { return :retire }
  if @happens(@settings.crashes, 1000) { return :crash }
  if @happens(@settings.pauses, 1000) { return :pause }
  :work
}

fn Simulation.restart(edit self, index: Size) {
  @record.remove(@servers[index].id)
  @servers[index] = @boot(@servers[index].name, @servers[index].life + 1)
}

fn Server.work(edit self, edit record: Journal, edit rng: Rng, now: Int, has_clients: Bool) {
  @watch(record, now)
  if record.cluster.writers[@id].task is not :idle {
    if now - @sent_at >= reply_timeout { _ = record.time_out(@id) }
  } else if record.cluster.writers[@id].role is :leader {
    if not has_clients { @order(:append(unnamed(any_edits(edit rng))), edit record) }
  } else if @finds_no_leader() {
    @order(:take_over, edit record)
  } else if @followed_at is none or @followed_at is some(time) and now - time >= follow_period {
    @followed_at = now
    @order(:follow, edit record)
  }

  @serve(edit record)
  @watch(record, now)
}

fn Server.order(self, order: Order, edit record: Journal) {
  _ = record.order(@id, order) catch _ {
    panic("an idle writer refused an order that fits its role")
  }
}

// Takes tries in the order that they arrived, so that a busy leader starves no client.
fn Server.serve(edit self, edit record: Journal) {
  while @inbox.first() is some(try_id) {
    _ = record.submit(try_id, @id) catch _ { return }  // The leader is busy.
    @inbox.pop_front()
  }
}

// Restarts the timers, if the writer has sent a request or replayed an entry.
fn Server.watch(edit self, record: Journal, now: Int) {
  hosted = record.cluster.writers[@id]
  if hosted.ticket != @ticket { (@ticket, @sent_at) = (hosted.ticket, now) }
  if hosted.log.size != @log_size { (@log_size, @grew_at) = (hosted.log.size, now) }
}

// This goes by when the standby last looked, so that its own pause doesn't count as a quiet log.
fn Server.finds_no_leader(self) -> Bool {
  @followed_at is some(time) and time - @grew_at >= @patience
}

fn any_edits(edit rng: Rng) -> List<Text> {
  List.filled_by(rng.between(1, 2), _ => {
    "{verbs[rng.below(verbs.size)]}-{shapes[rng.below(shapes.size)]}"
  })
}

// The faults end, and the clock runs on until every client has heard that its request landed.
fn Simulation.finish_requests(edit self) {
  @settings = Settings { ..@settings, loss: 0, late: 0, pauses: 0, crashes: 0 }
  @wakes_at = @wakes_at.map(time => time.map(_ => @now))
  for id in @arrivals.keys() { @arrivals[id] = min(@arrivals[id], @now + 1) }
  for edit posted in @mail { posted.0 = min(posted.0, @now + 1) }

  while @clients.any(each_client => each_client.is_waiting()) { @tick() }
}

// The faults and the orders end, and everyone wakes, so that every write meets its fate.
fn Simulation.finish(edit self) {
  loop {
    while not @record.cluster.packets.is_empty() {
      for id in @record.cluster.packets.keys().sorted() { _ = @record.deliver(id) }
    }

    waiting = @servers.filter(server => @record.cluster.writers[server.id].task is not :idle)
    if waiting.is_empty() { return }
    for server in waiting { _ = @record.time_out(server.id) }
  }
}

fn Simulation.driver(self) -> Driver {
  longest_wait = @clients.map(each_client => each_client.longest_wait).max()
  if longest_wait is some(ticks) { :clients(ticks) } else { :busy_leaders }
}
