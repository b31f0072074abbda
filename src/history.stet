// For claims: when vector clocks are a true record of what each change knew of.
import ./change { Change, Person, founding }

// `made` could be all the changes that a set of phones have made.
pub spec fn is_history(made: [Change]) -> Bool {
  made.has(founding)
    and have_different_ids(made)
    and (every change in made { names_earlier_changes(change, made) })
    and authors_remember(made)
    and knowledge_is_passed_on(made)
}

spec fn have_different_ids(made: [Change]) -> Bool {
  every a in made {
    every b in made { a == b or a.id != b.id }
  }
}

pub spec fn names_earlier_changes(change: Change, made: [Change]) -> Bool {
  every at, id in change.builds_on {
    id == 0 or (id < change.id and any named in made { named.id == id and Int(named.author) == at })
  }
}

spec fn authors_remember(made: [Change]) -> Bool {
  every later in made {
    every earlier in made {
      if later.author == earlier.author and earlier.id < later.id { later.knew_of(earlier) }
    }
  }
}

spec fn knowledge_is_passed_on(made: [Change]) -> Bool {
  opaque
  every a in made {
    every b in made {
      every c in made {
        if a.knew_of(b) and b.knew_of(c) { a.knew_of(c) }
      }
    }
  }
}

// `held` has the change, and every change that it knew of.
pub spec fn has_whole_past(held: [Change], made: [Change], change: Change) -> Bool {
  held.has(change) and every earlier in made {
    if change.knew_of(earlier) { held.has(earlier) }
  }
}

pub proof fn past_has_its_past(held: [Change], made: [Change], change: Change, earlier: Change) {
  require is_history(made) and made.has(change) and made.has(earlier)
  require has_whole_past(held, made, change) and change.knew_of(earlier)

  claim has_whole_past(held, made, earlier)
}

// A change knows of another through the latest one that it names by the same author.
pub proof fn known_by_name(made: [Change], change: Change, earlier: Change) {
  require is_history(made) and made.has(change) and made.has(earlier) and change.knew_of(earlier)

  claim earlier == founding or any named in made {
    named.id == change.builds_on[Int(earlier.author)]
      and 0 < named.id < change.id
      and (named == earlier or named.knew_of(earlier))
  }
}

pub proof fn grows(made: [Change], change: Change) {
  require is_history(made) and names_earlier_changes(change, made)
  require every other in made { other.id < change.id }
  require every other in made {
    if other.author == change.author { change.knew_of(other) }
  }

  require every a in made {
    every b in made {
      if change.knew_of(a) and a.knew_of(b) { change.knew_of(b) }
    }
  }

  claim is_history(made + [change])
  claim every other in made { not other.knew_of(change) }
}
