// The changes that one phone holds, and which of them have to wait.
part proofs/phone

import ./change {
  Action, Change, Id, Knowledge, Person, founding, is_by_id, is_in_causal_order, max_phones,
}
import ./history { has_whole_past, is_history }

pub type Phone { pub readonly held: List<Change> }
  // Changes are kept by id, so that nothing which reads them can tell the order of their arrival.
  claim is_by_id(@held)
  claim @held.has(founding)

pub fn Phone.new() -> Phone { Phone { held: [founding] } }

// Keeps a change, unless the phone already has it.
pub fn Phone.receive(edit self, change: Change) {
  claim every other: Change {
    @held.has(other)
      == ((old @held).has(other) or (other == change and not has_id(old @held, change.id)))
  }

  at = @held.partition_point(held => held.id < change.id)
  if at == @held.size or @held[at].id != change.id { @held.insert(at, change) }
}

spec fn has_id(changes: [Change], id: Id) -> Bool {
  any change in changes { change.id == id }
}

spec fn is_ready(change: Change, applied: [Change]) -> Bool {
  every id in change.builds_on { id == 0 or (id < change.id and has_id(applied, id)) }
}

// The changes that take effect. The others that the phone holds are waiting.
pub fn Phone.applied(self) -> List<Change> {
  // A change waits until those it builds on have been applied, and no longer.
  claim every change in result { @held.has(change) and is_ready(change, result) }
  claim every change in @held {
    if is_ready(change, result) { result.has(change) }
  }

  claim is_by_id(result) and is_in_causal_order(result)

  var applied = List<Change>(), ids = Set<Id>()
  for at, change in @held {
    invariant is_by_id(applied)
    invariant every id: Id { ids.has(id) == has_id(applied, id) }
    invariant every done in applied { @held[..at].has(done) and is_ready(done, applied) }
    invariant every done in @held[..at] {
      if is_ready(done, applied) { applied.has(done) }
    }

    if change.builds_on.all(id => id == founding.id or ids.has(id)) {
      applied.push(change)
      ids.add(change.id)
    }
  }

  applied
}

// `made` is a history that has all of this phone's changes.
pub spec fn Phone.draws_on(self, made: [Change]) -> Bool {
  is_history(made) and every change in @held { made.has(change) }
}

// A change takes effect exactly when it has arrived, and so has every change that it knew of.
pub proof fn waits_for_whole_past(phone: Phone, made: [Change]) {
  require phone.draws_on(made)

  claim every change: Change {
    phone.applied().has(change) == has_whole_past(phone.held, made, change)
  }

  waits_for_past_below(phone, made, phone.applied(), Int.max_value())
}

// The clock has the latest of each author's changes.
pub spec fn sums_up(latest: Knowledge, applied: [Change]) -> Bool {
  (every change in applied { change.id <= latest[Int(change.author)] }) and every at, id in latest {
    id == 0 or any change in applied { change.id == id and Int(change.author) == at }
  }
}

fn Phone.knowledge(self) -> Knowledge {
  claim sums_up(result, @applied())

  var latest: Knowledge = [0; max_phones]
  for change in @applied() { latest[Int(change.author)] = change.id }
  latest
}

// A new change, which builds on all that the phone has applied.
pub fn Phone.draft(self, id: Id, author: Person, action: Action) -> Change {
  claim result.id == id and result.author == author and result.action == action
  claim sums_up(result.builds_on, @applied())

  Change { id, author, action, builds_on: @knowledge() }
}

// A new change knows of exactly the changes that had taken effect on its phone.
pub proof fn draft_knows_what_was_applied(phone: Phone, made: [Change], draft: Change) {
  require phone.draws_on(made) and every other in made { other.id < draft.id }
  require sums_up(draft.builds_on, phone.applied())

  claim every other in made {
    draft.knew_of(other) == has_whole_past(phone.held, made, other)
  }

  claim history.names_earlier_changes(draft, made)

  waits_for_whole_past(phone, made)

  // The clock covers no change that's missing or waiting.
  prove every other in made { draft.knew_of(other) == phone.applied().has(other) } by {
    // One id for each author is enough, since an author's changes take effect in order.
    clock_is_exact(phone, made, phone.applied(), draft.builds_on, other)
  }
}

pub spec fn hold_the_same(a: Phone, b: Phone) -> Bool {
  (every change in a.held { b.held.has(change) }) and every change in b.held { a.held.has(change) }
}

// A phone keeps no trace of the order in which its changes arrived.
pub proof fn arrival_order_is_forgotten(a: Phone, b: Phone) {
  require hold_the_same(a, b)

  claim identical(a, b)
}
