// The changes that one phone holds, and which of them have to wait.
import ./change { Action, Change, Id, Knowledge, Person, founding, is_in_causal_order, max_phones }

pub type Phone { pub readonly held: List<Change> }
  // Changes are kept by id, so that nothing which reads them can tell the order of their arrival.
  claim is_by_id(@held)

spec fn is_by_id(changes: [Change]) -> Bool {
  every i in 0..changes.size {
    every j in 0..i { changes[j].id < changes[i].id }
  }
}

pub fn Phone.new() -> Phone { Phone { held: [founding] } }

// Keeps a change, unless the phone already has it.
pub fn Phone.receive(edit self, change: Change) {
  claim every other: Change {
    @held.has(other)
      == ((old @held).has(other) or (other == change and not has_id(old @held, change.id)))
  }

  at = @held.partition_point(held => held.id < change.id)
  if at == @held.size or @held[at].id != change.id { @held.insert(at, change) }
}

spec fn has_id(changes: [Change], id: Id) -> Bool {
  any change in changes { change.id == id }
}

spec fn is_ready(change: Change, applied: [Change]) -> Bool {
  every id in change.builds_on { id == 0 or (id < change.id and has_id(applied, id)) }
}

// The changes that take effect. The others that the phone holds are waiting.
pub fn Phone.applied(self) -> List<Change> {
  // A change waits until those it builds on have been applied, and no longer.
  claim every change in result { @held.has(change) and is_ready(change, result) }
  claim every change in @held {
    if is_ready(change, result) { result.has(change) }
  }

  claim is_by_id(result) and is_in_causal_order(result)

  var applied = List<Change>(), ids = Set<Id>()
  for at, change in @held {
    invariant is_by_id(applied)
    invariant every id: Id { ids.has(id) == has_id(applied, id) }
    invariant every done in applied { @held[..at].has(done) and is_ready(done, applied) }
    invariant every done in @held[..at] {
      if is_ready(done, applied) { applied.has(done) }
    }

    if change.builds_on.all(id => id == founding.id or ids.has(id)) {
      applied.push(change)
      ids.add(change.id)
    }
  }

  applied
}

fn Phone.knowledge(self) -> Knowledge {
  var latest: Knowledge = [0; max_phones]
  for change in @applied() { latest[Int(change.author)] = change.id }
  latest
}

// A new change, which builds on all that the phone has applied.
pub fn Phone.draft(self, id: Id, author: Person, action: Action) -> Change {
  Change { id, author, action, builds_on: @knowledge() }
}

pub spec fn hold_the_same(a: Phone, b: Phone) -> Bool {
  (every change in a.held { b.held.has(change) }) and every change in b.held { a.held.has(change) }
}

// A phone keeps no trace of the order in which its changes arrived.
pub proof fn arrival_order_is_forgotten(a: Phone, b: Phone) {
  require hold_the_same(a, b)

  claim identical(a, b)
}
