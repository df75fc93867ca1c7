import ./journal { Journal, drain, start_leader }
import ./play { played, report_on }
import ./store { named, unnamed }

fn report_of(record: Journal) -> Text { render(Run { record, driver: :busy_leaders }) }

test "a run in which nothing happened" {
  expect report_of(Journal.new(4)) == """
    Accepted history
      none
    Uncertain writes
      none
    At the end
      batches: 0 acknowledged, 0 rejected
      writers: none
      store: nothing

    """
}

test "each fate that an uncertain write can have" {
  var record = Journal.new(3)
  ann = start_leader(edit record, "ann")
  bob = start_leader(edit record, "bob")
  expect record.order(bob, :append(unnamed(["logo", "menu"]))) succeeds
  _ = record.time_out(bob)
  drain(edit record)
  expect record.order(ann, :append(unnamed(["stale"]))) succeeds
  drain(edit record)
  expect record.order(bob, :append(unnamed(["font"]))) succeeds
  record.lose(record.cluster.packets.keys()[0])
  record.remove(bob)

  expect report_of(record) == """
    Accepted history
      log/0  ann's takeover
      log/1  bob's takeover
      log/2  bob's batch [logo menu]
    Uncertain writes
      log/1  ann's batch [stale]: lost to bob's takeover
        recreated a cleared name; judged by a checkpoint; rejected
      log/2  bob's batch [logo menu]: in the history
        no reply in time; read its own entry; acknowledged
      log/3  bob's batch [font]: never stored
        writer crashed
    At the end
      batches: 1 acknowledged, 1 rejected
      writers: ann (stopped)
      store: checkpoint/3 log/1

    """
}

test "a batch's name is printed wherever the batch is" {
  var record = Journal.new(8)
  ann = start_leader(edit record, "ann")
  expect record.order(ann, :append(named("r1", ["logo", "menu"]))) succeeds
  record.remove(ann)
  drain(edit record)
  expect report_of(record).contains("""
      log/1  ann's batch r1 [logo menu]
    Uncertain writes
      log/1  ann's batch r1 [logo menu]: in the history
    """)
}

test "a leader that has been replaced isn't shown as a second leader" {
  var record = Journal.new(8)
  for name in ["ann", "bob"] { _ = start_leader(edit record, name) }
  expect report_of(record).contains("writers: ann (replaced, and unaware), bob (leader)\n")
}

fn uncertain_in(steps: Str) -> Text {
  rest = report_on(steps).cut_text("Uncertain writes\n").1 else panic("the section is missing")
  rest.cut_text("At the end").0.lines().map(line => line.trim()).join(" / ")
}

const resent = "read nothing there; sent again; acknowledged"

test "each cause of doubt makes a write uncertain by itself" {
  won = "log/0  a's takeover: in the history"
  expect uncertain_in("lose-request a; take-over a") == "{won} / request lost; {resent}"
  expect uncertain_in("delay-request a; take-over a") == "{won} / no reply in time; {resent}"
  expect uncertain_in("lose-reply a; take-over a")
    == "{won} / reply lost; read its own entry; acknowledged"
  expect uncertain_in("checkpoint-every 2; pause-after a create; take-over a; take-over b")
    == "{won} / judged by a checkpoint; acknowledged"
  expect uncertain_in("pause-before a create; take-over a; crash a")
    == "log/0  a's takeover: never stored / writer crashed"
}

test "a takeover that lost to another takeover isn't in the history" {
  expect uncertain_in("pause-before a create; take-over a; take-over b; lose-reply a; wake a")
    == "log/0  a's takeover: lost to b's takeover / reply lost; read a rival's entry; rejected"
}

test "an earlier takeover that a candidate reads again neither stops it nor joins its story" {
  // b reads past a checkpoint that it hasn't heard of, and so has to read log/2 and log/3 twice.
  steps = "checkpoint-every 2; take-over a; pause-before b read; take-over b; "
    + "pause-before a delete; write a x; pause-after c create; take-over c; lose-reply b; wake b"
  expect report_on(steps).contains("b (leader)")
  expect uncertain_in(steps).contains(
    "log/3  b's takeover: in the history / "
      + "reply lost; read its own entry; read its own entry; acknowledged"
  )
}

test "a leader that crashes before it's acknowledged has still replaced the last one" {
  expect report_on("take-over a; pause-after b create; take-over b; crash b; crash b")
    .contains("writers: a (replaced, and unaware), b#3 (standby)\n")
}

test object_names {
  [:entry(10), :checkpoint(8), :entry(9), :checkpoint(4)] => "checkpoint/4 checkpoint/8 log/9 log/10"
}

test "a run with clients leaves out a request only if its only try was acknowledged" {
  record = played(
    "take-over a; submit a smooth x; submit a twice x; submit a twice x; "
      + "submit b refused x; submit b moved x; submit a moved x"
  )
  expect render(Run { record, driver: :clients(312) }).ends_with("""
    Requests
      twice: at log/2
        a: acknowledged at log/2; a: already at log/2
      refused: not in the history
        b: not the leader
      moved: at log/3
        b: not the leader; a: acknowledged at log/3
    At the end
      batches: 3 acknowledged, 0 rejected
      writers: a (leader), b (standby)
      store: log/0 log/1 log/2 log/3
      requests: 4, longest wait 312 ticks

    """)
}

test "a run with clients says none if it leaves out every request" {
  record = played("take-over a; submit a smooth x")
  expect render(Run { record, driver: :clients(9) }).contains("Requests\n  none\nAt the end\n")
}
