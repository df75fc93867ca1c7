import ./store { Store, named, unnamed }

const interval = 4

fn takeover(author: WriterId) -> Entry { store.entry_by(author, :takeover) }

fn batch(author: WriterId, edit_name: Str) -> Entry {
  store.entry_by(author, :batch(unnamed([edit_name])))
}

fn accepted(slot: Slot, entry: Entry) -> Verdict {
  Verdict { write: Write { slot, entry }, is_accepted: true }
}

fn rejected(slot: Slot, entry: Entry) -> Verdict {
  Verdict { write: Write { slot, entry }, is_accepted: false }
}

// Carries the current request to the store, and its reply back.
fn Writer.exchange(edit self, edit shared: Store) -> Verdict? {
  request = @request() else panic("the writer is idle")
  @receive(@ticket, shared.serve(request))
}

// Runs the writer until it's idle, and returns its verdicts.
fn Writer.finish(edit self, edit shared: Store) -> List<Verdict> {
  var verdicts = List<Verdict>()
  while @task is not :idle {
    if @exchange(edit shared) is some(verdict) { verdicts.push(verdict) }
  }

  verdicts
}

fn Writer.carry_out(edit self, order: Order, edit shared: Store) -> List<Verdict> {
  expect @obey(order) succeeds
  @finish(edit shared)
}

fn Writer.append_each(edit self, edit_names: [Str], edit shared: Store) {
  for name in edit_names {
    expect @carry_out(:append(unnamed([name])), edit shared)[0].is_accepted
  }
}

// The store gets the current request, but the writer never hears back.
fn Writer.lose_reply(edit self, edit shared: Store) {
  _ = shared.serve(@request() else panic("the writer is idle"))
  @time_out()
}

fn new_leader(id: WriterId, edit shared: Store) -> Writer {
  var writer = Writer.new(id, interval)
  _ = writer.carry_out(:take_over, edit shared)
  expect writer.role == :leader
  writer
}

// Returns a candidate that has found the end of the log, and is about to claim the next slot.
fn new_candidate(id: WriterId, edit shared: Store) -> Writer {
  var writer = Writer.new(id, interval)
  expect writer.obey(:take_over) succeeds
  while writer.pending is none { _ = writer.exchange(edit shared) }
  writer
}

test "a leader's batches are acknowledged in order, and a standby replays them" {
  var shared = Store.new(), ann = Writer.new(0, interval), bob = Writer.new(1, interval)
  expect ann.carry_out(:take_over, edit shared) == [accepted(0, takeover(0))]
  expect ann.carry_out(:append(unnamed(["logo"])), edit shared) == [accepted(1, batch(0, "logo"))]
  expect ann.carry_out(:append(unnamed(["menu"])), edit shared) == [accepted(2, batch(0, "menu"))]
  expect bob.carry_out(:follow, edit shared) == []
  expect bob.log == [takeover(0), batch(0, "logo"), batch(0, "menu")]
  expect bob.role == :standby
}

test "only an idle leader takes a batch" {
  var shared = Store.new(), standby = Writer.new(1, interval)
  expect standby.obey(:append(unnamed(["logo"]))) fails :not_leader
  var ann = new_leader(0, edit shared)
  expect ann.obey(:take_over) fails :not_standby
  expect ann.obey(:append(unnamed(["logo"]))) succeeds
  expect ann.obey(:append(unnamed(["menu"]))) fails :busy
}

test "a leader that finds a newer takeover stops for good" {
  var shared = Store.new()
  var ann = new_leader(0, edit shared)
  _ = new_leader(1, edit shared)
  expect ann.carry_out(:append(unnamed(["logo"])), edit shared) == [rejected(1, batch(0, "logo"))]
  expect ann.role == :stopped
  expect ann.obey(each(:follow, :take_over, :append(unnamed(["logo"])))) fails :stood_down
}

test "of two candidates for one slot, the loser stops" {
  var shared = Store.new()
  var ann = new_candidate(0, edit shared), bob = new_candidate(1, edit shared)
  expect bob.finish(edit shared) == [accepted(0, takeover(1))]
  expect ann.finish(edit shared) == [rejected(0, takeover(0))]
  expect ann.role == :stopped and bob.role == :leader
}

test "a candidate that loses to a batch goes on to the next slot" {
  var shared = Store.new()
  var ann = new_leader(0, edit shared), bob = new_candidate(1, edit shared)
  _ = ann.carry_out(:append(unnamed(["logo"])), edit shared)
  expect bob.finish(edit shared) == [rejected(1, takeover(1)), accepted(2, takeover(1))]
}

test "a candidate that loses to a batch stops at a rival's takeover after it" {
  var shared = Store.new()
  var ann = new_leader(0, edit shared), cy = new_candidate(2, edit shared)
  _ = ann.carry_out(:append(unnamed(["logo"])), edit shared)
  _ = new_leader(1, edit shared)
  expect cy.finish(edit shared) == [rejected(1, takeover(2))]
  expect cy.role == :stopped and not shared.objects.has(:entry(3))
}

test "after a lost reply, the writer reads the object and finds that it won" {
  var shared = Store.new()
  var ann = new_leader(0, edit shared)
  expect ann.obey(:append(unnamed(["logo"]))) succeeds
  ann.lose_reply(edit shared)
  expect ann.request() == :read(:entry(1))
  expect ann.finish(edit shared) == [accepted(1, batch(0, "logo"))]
}

test "after a lost reply, the writer reads the object and finds that it lost" {
  var shared = Store.new()
  var ann = new_leader(0, edit shared)
  _ = new_leader(1, edit shared)
  expect ann.obey(:append(unnamed(["logo"]))) succeeds
  ann.lose_reply(edit shared)
  expect ann.finish(edit shared) == [rejected(1, batch(0, "logo"))]
}

test "after a lost reply, the writer goes on asking for the object until it gets an answer" {
  var shared = Store.new()
  var ann = new_leader(0, edit shared)
  expect ann.obey(:append(unnamed(["logo"]))) succeeds
  for _ in 0..3 {
    ann.lose_reply(edit shared)
    expect ann.request() == :read(:entry(1))
  }

  expect ann.finish(edit shared) == [accepted(1, batch(0, "logo"))]
}

test "a write that loses to its own late first sending is accepted once" {
  var shared = Store.new()
  var ann = new_leader(0, edit shared)
  expect ann.obey(:append(unnamed(["logo"]))) succeeds
  first_ticket = ann.ticket
  first_sending = ann.request() else panic("the writer is idle")
  ann.time_out()
  while ann.task is not :creating(_) { expect ann.exchange(edit shared) is none }

  expect ann.receive(first_ticket, shared.serve(first_sending)) is none
  expect ann.finish(edit shared) == [accepted(1, batch(0, "logo"))]
  expect ann.log == [takeover(0), batch(0, "logo")]
}

test "a leader publishes a checkpoint each time the log has grown by the interval" {
  var shared = Store.new()
  var ann = new_leader(0, edit shared)
  ann.append_each(["a", "b"], edit shared)
  expect newest_checkpoint(shared.objects.keys()) == 0
  ann.append_each(["c"], edit shared)
  expect shared.serve(:read(:checkpoint(4))) == :found(:checkpoint(Frozen.of(ann.log)))
  ann.append_each(["d", "e", "f"], edit shared)
  expect newest_checkpoint(shared.objects.keys()) == 4
  ann.append_each(["g"], edit shared)
  expect newest_checkpoint(shared.objects.keys()) == 8
}

test "a new writer starts from the newest checkpoint" {
  var shared = Store.new(), bob = Writer.new(1, interval)
  var ann = new_leader(0, edit shared)
  ann.append_each(["a", "b", "c", "d"], edit shared)
  expect bob.obey(:take_over) succeeds
  _ = bob.exchange(edit shared)
  expect bob.request() == :read(:checkpoint(4))
  expect bob.finish(edit shared) == [accepted(5, takeover(1))]
  expect bob.log == ann.log + [takeover(1)]
}

test "a batch that a successor checkpoints before its check is still acknowledged" {
  var shared = Store.new()
  var ann = new_leader(0, edit shared)
  expect ann.obey(:append(unnamed(["logo"]))) succeeds
  expect ann.exchange(edit shared) is none
  var bob = new_leader(1, edit shared)
  bob.append_each(["a", "b"], edit shared)
  expect ann.finish(edit shared) == [accepted(1, batch(0, "logo"))]
  expect ann.role == :stopped
}

test "a leader that finds a takeover in a checkpoint stops, even with no write pending" {
  var shared = Store.new()
  var ann = new_leader(0, edit shared)
  ann.append_each(["a", "b"], edit shared)
  expect ann.obey(:append(unnamed(["c"]))) succeeds
  while ann.task is not :publishing(:routine) { _ = ann.exchange(edit shared) }
  _ = new_leader(1, edit shared)
  expect ann.finish(edit shared) == []
  expect ann.role == :stopped
}

// Has a new leader take over at slot 1, and write until the first four names have been cleared.
fn succeed_and_clear(edit shared: Store) -> Writer {
  var bob = new_leader(1, edit shared)
  bob.append_each(["a", "b"], edit shared)
  expect not shared.objects.has(:entry(1))
  bob
}

test "a leader clears what its checkpoint covers, and older checkpoints" {
  var shared = Store.new()
  var ann = new_leader(0, edit shared)
  ann.append_each(["a", "b", "c"], edit shared)
  expect shared.objects.keys() == [:checkpoint(4)]
  ann.append_each(["d", "e", "f", "g", "h"], edit shared)
  expect shared.objects.keys() == [:checkpoint(8), :entry(8)]
}

test "a long log is cleared a little after each batch" {
  var shared = Store.new(), ann = Writer.new(0, 20)
  _ = ann.carry_out(:take_over, edit shared)
  for _ in 1..20 { ann.append_each(["a"], edit shared) }
  expect shared.objects.size == 1 + 20 - 8
  ann.append_each(["b", "c"], edit shared)
  expect Set.of(shared.objects.keys()) == Set.of([Name.checkpoint(20), :entry(20), :entry(21)])
}

test "nothing is cleared while the checkpoint is lost on its way" {
  var shared = Store.new()
  var ann = new_leader(0, edit shared)
  ann.append_each(["a", "b"], edit shared)
  expect ann.obey(:append(unnamed(["c"]))) succeeds
  while ann.task is not :publishing(:routine) { _ = ann.exchange(edit shared) }
  ann.time_out()
  _ = ann.exchange(edit shared)
  expect ann.task == :publishing(:routine) and shared.objects.size == 4
}

// Returns a leader with this many entries, which publishes a checkpoint after every 20.
fn leader_with_entries(count: Size, edit shared: Store) -> Writer {
  var writer = Writer.new(0, 20)
  _ = writer.carry_out(:take_over, edit shared)
  for _ in 1..count { writer.append_each(["a"], edit shared) }
  writer
}

// Runs the writer until it's idle, and returns the requests that it made.
fn Writer.requests_to_finish(edit self, edit shared: Store) -> List<Request> {
  var requests = List<Request>()
  while @request() is some(request) {
    requests.push(request)
    expect @exchange(edit shared) is none
  }

  requests
}

fn deletes(from: Slot, end: Slot) -> List<Request> {
  List.filled_by(end - from, at => Request.delete(:entry(from + at)))
}

test "an order to clear lists once, and deletes the entries before its slot, lowest first" {
  var shared = Store.new()
  var ann = leader_with_entries(20, edit shared)
  end = each(0..=20)
  expect ann.obey(:clear(end)) succeeds
  expect ann.requests_to_finish(edit shared) == [Request.list] + deletes(min(end, 8), end)
}

test "an order to clear past the newest checkpoint publishes one first, and deletes the old one" {
  var shared = Store.new()
  var ann = leader_with_entries(23, edit shared)
  end = each(21..=23)
  publish = Request.create(:checkpoint(23), :checkpoint(Frozen.of(ann.log)))
  expect ann.obey(:clear(end)) succeeds
  expect ann.requests_to_finish(edit shared)
    == [Request.list, publish, :list] + deletes(20, end) + [Request.delete(:checkpoint(20))]
}

type Count = Int where 1 <= it <= 19

fn number_of(name: Name) -> Size {
  match name {
    :entry(number) | :checkpoint(number) => number
  }
}

test "whatever the store holds, a clear leaves just what's numbered from its slot on" (
  count: Count,
  left_behind: List<Count>,
  recreated: List<Count>,
) {
  var shared = Store.new()
  var ann = leader_with_entries(count, edit shared)
  for size in left_behind.filter(size => size <= count) {
    _ = shared.serve(:create(:checkpoint(size), :checkpoint(Frozen.of(copy ann.log[..size]))))
  }

  // These move to the end of the listing.
  covered = shared.objects.keys().filter(name => name is :checkpoint(_)).map(number_of).max() else 0
  for slot in recreated.filter(slot => slot < covered) {
    _ = shared.serve(:delete(:entry(slot)))
    _ = shared.serve(:create(:entry(slot), :entry(takeover(9))))
  }

  end = each(0..=count)
  names = shared.objects.keys() + if covered < end { [Name.checkpoint(count)] } else { [] }
  expect ann.obey(:clear(end)) succeeds
  deleted = ann.requests_to_finish(edit shared)
    .filter_map(request => if request is :delete(name) { name } else { none })
  expect Set.of(shared.objects.keys()) == Set.of(names.filter(name => number_of(name) >= end))

  // The entries go first, and then the checkpoints, each lowest first.
  expect deleted == names
    .filter(name => number_of(name) < end)
    .sorted_by(name => (name is :checkpoint(_), number_of(name)))
}

test "an order to clear deletes nothing while its checkpoint is lost on its way" {
  var shared = Store.new()
  var ann = leader_with_entries(3, edit shared)
  expect ann.obey(:clear(2)) succeeds
  for _ in 0..3 {
    _ = ann.exchange(edit shared)
    expect ann.request() is some(:create(:checkpoint(3), _))
    ann.time_out()
  }

  _ = ann.exchange(edit shared)
  ann.lose_reply(edit shared)
  expect ann.requests_to_finish(edit shared) == [Request.list] + deletes(0, 2)
}

test "only an idle leader takes an order to clear, and only of what it has replayed" {
  var shared = Store.new(), standby = Writer.new(1, interval)
  var ann = leader_with_entries(3, edit shared)
  _ = standby.carry_out(:follow, edit shared)
  expect standby.obey(:clear(0)) fails :not_leader
  expect ann.obey(:clear(4)) fails :not_replayed
  expect ann.obey(:clear(3)) succeeds
  expect ann.obey(each(:clear(3), :append(unnamed(["logo"])))) fails :busy
}

test "a batch under a cleared name is rejected, whether or not its reply is lost" {
  var shared = Store.new()
  var ann = new_leader(0, edit shared), bob = succeed_and_clear(edit shared)
  expect ann.obey(:append(unnamed(["stale"]))) succeeds
  if each(false, true) { ann.lose_reply(edit shared) }
  expect ann.finish(edit shared) == [rejected(1, batch(0, "stale"))]
  expect ann.role == :stopped and ann.log == bob.log
  expect shared.serve(:read(:entry(1))) == :found(:entry(batch(0, "stale")))

  bob.append_each(["c"], edit shared)
  expect not shared.objects.has(:entry(1))
}

test "a standby that reads a recreated batch doesn't replay it" {
  var shared = Store.new(), cy = Writer.new(2, interval)
  var ann = new_leader(0, edit shared)
  _ = cy.carry_out(:follow, edit shared)
  bob = succeed_and_clear(edit shared)
  _ = ann.carry_out(:append(unnamed(["stale"])), edit shared)

  expect cy.obey(:follow) succeeds
  _ = cy.exchange(edit shared)
  expect cy.unconfirmed == [batch(0, "stale")]
  _ = cy.finish(edit shared)
  expect cy.log == bob.log
}

test "a takeover under a cleared name doesn't make a leader" {
  var shared = Store.new()
  _ = new_leader(0, edit shared)
  var cy = new_candidate(2, edit shared)
  _ = succeed_and_clear(edit shared)
  expect cy.finish(edit shared) == [rejected(1, takeover(2))]
  expect cy.role == :stopped
}

test "a candidate that reads a rival's takeover in its slot stops, even if that was recreated" {
  var shared = Store.new()
  var ann = new_leader(0, edit shared)
  var cy = new_candidate(2, edit shared), dee = new_candidate(3, edit shared)
  ann.append_each(["a", "b", "c"], edit shared)
  _ = dee.exchange(edit shared)
  expect cy.finish(edit shared) == [rejected(1, takeover(2))]
  expect cy.role == :stopped and cy.log == ann.log
}

test "a batch that won is acknowledged, even if a rival has since recreated its name" {
  var shared = Store.new()
  var ann = new_leader(0, edit shared), cy = new_candidate(2, edit shared)
  expect ann.obey(:append(unnamed(["logo"]))) succeeds
  ann.lose_reply(edit shared)
  _ = succeed_and_clear(edit shared)
  expect cy.finish(edit shared) == [rejected(1, takeover(2))]
  expect shared.serve(:read(:entry(1))) == :found(:entry(takeover(2)))
  expect ann.finish(edit shared) == [accepted(1, batch(0, "logo"))]
}

test "a writer whose checkpoint is cleared before it can load it loads the next" {
  var shared = Store.new(), cy = Writer.new(2, interval)
  var ann = new_leader(0, edit shared)
  ann.append_each(["a", "b", "c"], edit shared)
  expect cy.obey(:follow) succeeds
  while cy.task is not :loading(4) { _ = cy.exchange(edit shared) }
  ann.append_each(["d", "e", "f", "g"], edit shared)
  _ = cy.finish(edit shared)
  expect cy.log == ann.log
}

test "a leader knows each name that it has replayed, from an entry or from a checkpoint" {
  var shared = Store.new()
  var ann = new_leader(0, edit shared)
  request = named("r1", ["zoom", "crop"])
  expect ann.answer_without_writing(request) is none
  expect ann.carry_out(:append(request), edit shared)[0].is_accepted
  if each(false, true) { ann.append_each(["a", "b"], edit shared) }

  var leaders = [ann, new_leader(1, edit shared)]
  for edit leader in leaders {
    expect leader.answer_without_writing(request) == :already(1)
    for edits in ["zoom", "crop zoom", "zoom crop crop"] {
      expect leader.answer_without_writing(named("r1", edits.words().map(word => "{word}")))
        == :conflicts(1)
    }

    expect leader.obey(:append(each(request, named("r1", ["tint"])))) fails :name_used
    expect leader.answer_without_writing(named("R1", ["zoom", "crop"])) is none
  }
}

test "a standby says that it isn't the leader, whatever it has replayed" {
  var shared = Store.new(), bob = Writer.new(1, interval)
  var ann = new_leader(0, edit shared)
  _ = ann.carry_out(:append(named("r1", ["zoom"])), edit shared)
  _ = bob.carry_out(:follow, edit shared)
  expect bob.answer_without_writing(named(each("r1", "r2"), ["zoom"])) == :not_leader
}

test "a batch under a cleared name leaves its name free, even for a writer that has read it" {
  var shared = Store.new(), cy = Writer.new(2, interval)
  var ann = new_leader(0, edit shared)
  _ = cy.carry_out(:follow, edit shared)
  _ = succeed_and_clear(edit shared)
  _ = ann.carry_out(:append(named("r1", ["stale"])), edit shared)

  expect cy.obey(:follow) succeeds
  _ = cy.exchange(edit shared)
  expect store.name_of(cy.unconfirmed[0])?.value == "r1"
  _ = cy.finish(edit shared)
  _ = cy.carry_out(:take_over, edit shared)
  expect cy.carry_out(:append(named("r1", ["fresh"])), edit shared)[0].is_accepted
}

test newest_checkpoint {
  []          => 0
  [:entry(9)] => 0
  [:checkpoint(4), :checkpoint(8), :entry(9), :checkpoint(2)] => 8
}
