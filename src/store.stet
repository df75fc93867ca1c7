// The one service that the servers share. It keeps named objects, and can create one only if its
// name is unused. It knows nothing about leaders, and doesn't remember what it has deleted.

must only panic explicitly

// A position in the log, counted from 0.
pub type Slot = Size

// Identifies one life of a server. A server that restarts is a new writer.
pub type WriterId = Size

// It's Frozen, so that a writer can index a batch without copying its name.
pub type RequestName = Frozen<Text>

// A batch that's written for a client's request carries that request's name.
pub data Batch { name: RequestName?, edits: List<Text> }

// Batches, entries and checkpoints are Frozen, so that the many copies of each share their memory.
// Copying entries for checkpoints is most of the work in a long run.
pub type Content = takeover | batch(Frozen<Batch>)
pub data Authored { author: WriterId, content: Content }
pub type Entry = Frozen<Authored>

pub fn entry_by(author: WriterId, take content: Content) -> Entry {
  Frozen.of(Authored { author, content })
}

pub fn name_of(entry: Entry) -> RequestName? {
  :batch(batch) = entry.content else return none
  batch.name
}

pub fn unnamed(take edits: List<Text>) -> Frozen<Batch> { Frozen.of(Batch { name: none, edits }) }

pub fn named(take name: Text, take edits: List<Text>) -> Frozen<Batch> {
  Frozen.of(Batch { name: Frozen.of(name), edits })
}

// What a client asks for in each try of one request.
pub data Submission { batch: Frozen<Batch> } where batch.name is not none

pub fn Submission.new(take name: Text, take edits: List<Text>) -> Submission {
  Submission { batch: named(name, edits) }
}

pub fn Submission.name(self) -> RequestName { @batch.name else never }

// `checkpoint(n)` holds the first n entries of the log.
pub type Name = entry(Slot) | checkpoint(Size)
pub type Object = entry(Entry) | checkpoint(Frozen<List<Entry>>)

pub type Request = create(Name, Object) | read(Name) | list | delete(Name)
pub type Reply = created | exists | found(Object) | missing | names(List<Name>) | deleted

pub type Store { pub readonly objects: Map<Name, Object> }

pub fn Store.new() -> Store { Store { objects: Map() } }

pub fn Store.serve(edit self, request: Request) -> Reply {
  match request {
    :create(name, object) => {
      if @objects.has(name) { return :exists }
      @objects[name] = object
      :created
    }
    :read(name) => if @objects.get(name) is some(object) { :found(object) } else { :missing }
    :list => :names(@objects.keys())
    :delete(name) => {
      _ = @objects.swap_remove(name)
      :deleted
    }
  }
}
