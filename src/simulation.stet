// Runs a cluster on a clock, with faults that a seed chooses. The same settings give the same run.
import cli
import random { Rng }
import ./cluster { PacketId }
import ./journal { Journal }
import ./store { WriterId, unnamed }
import ./writer { Interval, default_interval }

pub type ServerCount = Int where it >= 1
pub type Percent = Int where 0 <= it <= 100
pub type PerThousand = Int where 0 <= it <= 1000

pub data Settings {
  seed: u64 = 1,  // chooses the faults
  servers: ServerCount = 3,
  ticks: Size = 600,  // how long to run. A message takes 1 or 2
  checkpoint_every: Interval = default_interval,  // entries between checkpoints
  loss: Percent = 5,  // percent of messages lost
  late: Percent = 2,  // percent of the rest that are late or get a late copy
  pauses: PerThousand = 3,  // a server's long pauses per 1,000 ticks
  crashes: PerThousand = 1,  // a server's crashes per 1,000 ticks
}

pub Settings is cli.Cli

// These are in ticks. The rules are safe whatever they are, and they only affect progress.
const reply_timeout = 6
const follow_period = 10
const min_patience = 50  // A standby takes over if it finds that the log has been quiet this long.
const max_patience = 60
const min_long_wait = 20  // for a pause, or a late message
const max_long_wait = 300

const server_names: List<Text> = ["ann", "bob", "cy", "dee", "eve", "fay", "gus", "hal"]
const verbs: List<Text> = ["add", "move", "resize", "color", "hide"]
const shapes: List<Text> = ["logo", "title", "menu", "photo", "button"]

// The host of one writer, with the timers that the writer doesn't have.
type Server {
  name: Text,
  life: Size,
  id: WriterId,
  patience: Int,
  wakes_at: Int? = none,
  ticket: Size = 0,
  sent_at: Int = 0,  // when that ticket's request was sent
  followed_at: Int? = none,
  log_size: Size = 0,
  grew_at: Int,  // when its log reached that size
}

type Simulation {
  settings: Settings,
  rng: Rng,
  record: Journal,
  servers: List<Server> = [],
  paused: Set<WriterId> = Set(),
  arrivals: Map<PacketId, Int> = Map(),
  now: Int = 0,
}

pub fn simulate(settings: Settings) -> Journal {
  var simulation = Simulation.new(settings)
  for _ in 0..settings.ticks { simulation.tick() }
  simulation.finish()
  simulation.record
}

fn Simulation.new(settings: Settings) -> Simulation {
  record = Journal.new(settings.checkpoint_every)
  var simulation = Simulation { settings, rng: random.new(settings.seed), record }
  for index in 0..settings.servers {
    name = server_names.get(index) else "server{index + 1}"
    server = simulation.boot(name, 1)
    simulation.servers.push(server)
  }

  _ = simulation.record.order(simulation.servers[0].id, :take_over)
  simulation
}

fn Simulation.tick(edit self) {
  @deliver_arrivals()
  for index in 0..@servers.size { @run_server(index) }
  @launch_packets()
  @now += 1
}

fn Simulation.boot(edit self, name: Str, life: Size) -> Server {
  id = @record.start(journal.writer_name(name, life))
  Server { name, life, id, patience: @rng.between(min_patience, max_patience), grew_at: @now }
}

fn Simulation.happens(edit self, times: Int, out_of: Int) -> Bool { @rng.below(out_of) < times }

fn Simulation.after_long_wait(edit self) -> Int {
  @now + @rng.between(min_long_wait, max_long_wait)
}

// Decides what becomes of each packet that has just been sent.
fn Simulation.launch_packets(edit self) {
  for id in @record.cluster.packets.keys() {
    if @arrivals.has(id) { continue }
    if @happens(@settings.loss, 100) {
      @record.lose(id)
    } else if @happens(@settings.late, 100) {
      // Half of the time it's an extra copy that's late, as when a proxy tries again.
      @arrivals[id] = @after_long_wait()
      if @happens(1, 2) { @record.duplicate(id) }
    } else {
      @arrivals[id] = @now + @rng.between(1, 2)
    }
  }
}

// A paused server's packets wait for it, whichever way they're going.
fn Simulation.deliver_arrivals(edit self) {
  var due = @arrivals
    .filter((id, time) => {
      time <= @now and not @paused.has(@record.cluster.packets[id].writer)
    })
    .keys()

  @rng.shuffle(edit due)
  for id in due {
    @arrivals.swap_remove(id)
    @record.deliver(id)
  }
}

fn Simulation.run_server(edit self, index: Size) {
  id = @servers[index].id
  if @servers[index].wakes_at is some(time) {
    if time > @now { return }
    @servers[index].wakes_at = none
    @paused.swap_remove(id)
  } else if @record.cluster.writers[id].role is :stopped or @happens(@settings.crashes, 1000) {
    @record.remove(id)
    @servers[index] = @boot(@servers[index].name, @servers[index].life + 1)
  } else if @happens(@settings.pauses, 1000) {
    @servers[index].wakes_at = @after_long_wait()
    @paused.add(id)
  } else {
    @servers[index].work(edit @record, edit @rng, @now)
  }
}

fn Server.work(edit self, edit record: Journal, edit rng: Rng, now: Int) {
  @watch(record, now)
  if record.cluster.writers[@id].task is not :idle {
    if now - @sent_at >= reply_timeout { record.time_out(@id) }
  } else if record.cluster.writers[@id].role is :leader {
    _ = record.order(@id, :append(unnamed(any_edits(edit rng))))
  } else if @finds_no_leader() {
    _ = record.order(@id, :take_over)
  } else if @followed_at is none or @followed_at is some(time) and now - time >= follow_period {
    @followed_at = now
    _ = record.order(@id, :follow)
  }

  @watch(record, now)
}

// Restarts the timers, if the writer has sent a request or replayed an entry.
fn Server.watch(edit self, record: Journal, now: Int) {
  hosted = record.cluster.writers[@id]
  if hosted.ticket != @ticket { (@ticket, @sent_at) = (hosted.ticket, now) }
  if hosted.log.size != @log_size { (@log_size, @grew_at) = (hosted.log.size, now) }
}

// This goes by when the standby last looked, so that its own pause doesn't count as a quiet log.
fn Server.finds_no_leader(self) -> Bool {
  @followed_at is some(time) and time - @grew_at >= @patience
}

fn any_edits(edit rng: Rng) -> List<Text> {
  List.filled_by(rng.between(1, 2), _ => {
    "{verbs[rng.below(verbs.size)]}-{shapes[rng.below(shapes.size)]}"
  })
}

// The faults and the orders end, and everyone wakes, so that every write meets its fate.
fn Simulation.finish(edit self) {
  loop {
    while not @record.cluster.packets.is_empty() {
      for id in @record.cluster.packets.keys().sorted() { @record.deliver(id) }
    }

    waiting = @servers.filter(server => @record.cluster.writers[server.id].task is not :idle)
    if waiting.is_empty() { return }
    for server in waiting { @record.time_out(server.id) }
  }
}
