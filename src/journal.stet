// Drives a cluster, and shows each step to the stories of its writes and the tries of its requests.
// Those only watch: nothing that a writer decides depends on them.
import ./cluster { Cluster, PacketId }
import ./store { Submission, WriterId }
import ./stories { Departure, Stories, is_true_of }
import ./tries { ResponseId, Tries, TryId, is_true_answer }
import ./writer { Interval, Order }

pub type Journal {
  pub readonly cluster: Cluster,
  // Each writer's name, by its id.
  pub readonly names: List<Text> = [],
  pub readonly stories: Stories = Stories.new(),
  pub readonly tries: Tries = Tries.new(),
}
  // No note contradicts the history, so none contradicts another about who won.
  claim every _, story in @stories.by_write {
    every note in story.notes { is_true_of(note, story.write, @cluster.witness.history) }
  }
  // A try that's answered `acknowledged` or `already` is in the history at that slot, with exactly
  // its edits. One that's told of a conflict has its name there, with other edits.
  claim every made in @tries.made {
    if made.answer is some(answer) {
      is_true_answer(answer, made.submission, @cluster.witness.history)
    }
  }
  // So is an answer that's still on its way, or was lost.
  claim every response in @tries.responses {
    response.try_id < @tries.made.size
      and is_true_answer(
        response.answer,
        @tries.made[response.try_id].submission,
        @cluster.witness.history,
      )
  }
  // A writer's next verdict is on the very batch of the try that it's serving.
  claim every id, try_id in @tries.serving {
    try_id < @tries.made.size
      and @cluster.pending_of(id) is some(write)
      and write.entry.content == :batch(@tries.made[try_id].submission.batch)
  }

pub fn Journal.new(checkpoint_interval: Interval) -> Journal {
  Journal { cluster: Cluster.new(checkpoint_interval) }
}

// A server's first writer has the server's own name, and the next is as in "ann#2".
pub fn writer_name(server: Str, life: Size) -> Text {
  if life == 1 { server } else { "{server}#{life}" }
}

pub fn Journal.start(edit self, name: Str) -> WriterId {
  @names.push(name)
  @cluster.start()
}

pub fn Journal.remove(edit self, id: WriterId) {
  @stories.see_crash(id, @cluster)
  @tries.forget_writer(id)
  @cluster.remove(id)
}

// Returns the writer's first request for the order, or fails with its `Refusal`.
pub fn Journal.order(edit self, id: WriterId, order: Order) -> PacketId {
  @cluster.order(id, order)
}

// Notes that a client has sent a try. It hasn't arrived yet.
pub fn Journal.add_try(edit self, submission: Submission, id: WriterId) -> TryId {
  @tries.add(submission, id)
}

// Hands a try to a writer, which responds at once, or else when its write gets a verdict. Returns
// that write's request, if any. Fails with `:busy`, and does nothing, if the try has to wait.
pub fn Journal.submit(edit self, try_id: TryId, id: WriterId) -> PacketId? {
  batch = @tries.made[try_id].submission.batch
  if @cluster.writers[id].answer_without_writing(batch) is some(answer) {
    @tries.respond(try_id, id, answer)
    return none
  }

  request = @cluster.order(id, :append(batch))
  @tries.start_serving(try_id, id)
  request
}

// A response reaches its client. Returns false, and does nothing, if its try already has an answer.
pub fn Journal.hear(edit self, id: ResponseId) -> Bool { @tries.hear(id) }

// Returns the request that the writer makes instead, unless it's idle.
pub fn Journal.time_out(edit self, id: WriterId) -> PacketId? {
  @stories.see_time_out(id, @cluster)
  @cluster.time_out(id)
}

// The request is in the network, and stays there until it's delivered or lost.
pub fn Journal.delay(edit self, id: PacketId) { @stories.see_packet(id, :delayed, @cluster) }

pub fn Journal.lose(edit self, id: PacketId) {
  @stories.see_packet(id, :lost, @cluster)
  @cluster.lose(id)
}

pub fn Journal.duplicate(edit self, id: PacketId) {
  @stories.see_packet(id, :copied, @cluster)
  @cluster.duplicate(id)
}

// Returns the packet that this one leads to: the store's reply, or the writer's next request.
// `departure` says when that request leaves its server.
pub fn Journal.deliver(edit self, id: PacketId, departure: Departure = :at_once) -> PacketId? {
  @stories.see_packet(id, :arrived, @cluster)
  delivery = @cluster.deliver(id)
  @stories.see_delivery(delivery, departure, @cluster)
  if delivery.verdict is some(verdict) { @tries.finish_serving(delivery.packet.writer, verdict) }
  delivery.next
}
