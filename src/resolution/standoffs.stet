// Finds a standoff among the open removals, and records what standoff.settle makes of it.
part of resolution

// Returns open removals that all threaten each other, and that no other removal threatens. Every
// open change in the range has to have been judged since anything was last settled.
fn Resolver.find_standoff(self, first: Size, last: Size) -> List<Size> {
  claim every at in result {
    at <= last
      and at < @changes.size
      and @states[at] is :open(_)
      and @changes[at].action is :remove(_)
  }

  removals = List
    .filled_by(last + 1 - first, i => first + i)
    .filter(at => @states[at] is :open(_) and @changes[at].action is :remove(_))
  nodes = Map.of_pairs(List.filled_by(removals.size, node => (removals[node], node)))
  threatened_by = Graph.of(removals, (edit edges, at) => {
    :open(threats) = @states[at] else panic("these removals are open")
    for threat in threats { edges.add(nodes[threat]) }
  })

  // No edge leaves the first component.
  components = threatened_by.strongly_connected_components()
  components.members(0).map(node => removals[Int(node)])
}

fn Resolver.end_standoff(edit self, removals: [Size], rule: Rule) {
  proved require is_by_id(@changes) and is_sound(@changes, @states)
  proved require every at in removals {
    is_open(@states, at)
      and @changes[at].action is :remove(_)
      and hangs_on_deadlock(@changes, @states, @changes[at])
  }

  claim @changes == old @changes and is_sound(@changes, @states)
  claim keeps_verdicts(old @states, @states)
  claim if are_given_by(old @states, rule) { are_given_by(@states, rule) }
  claim if are_explained(@changes, old @states) { are_explained(@changes, @states) }

  // Rule 5: a removal by someone whose invitation or promotion is in dispute gets no verdict, so
  // long as the standoff holds a removal by an established moderator.
  claim if any at in removals { not (old self).is_in_dispute(@changes[at]) } {
    every at in removals {
      if (old self).is_in_dispute(@changes[at]) { is_open(@states, at) }
    }
  }

  verdicts = standoff.settle(removals.map(at => @party(@changes[at])), rule)
  if verdicts.is_empty() {
    panic("every moderator in a standoff is the target of a removal in it")
  }

  for at in removals {
    if verdicts.get(@changes[at].id) is some(verdict) { @states[at] = :settled(verdict) }
  }

  proof stays_sound(@changes, old @states, @states)
  proof stay_explained(@changes, old @states, @states)
}

// Seniority dates from the earliest grant that stands and that the removal can still rest on.
fn Resolver.party(self, removal: Change) -> Party {
  claim result.removal == removal
  claim every at in 0..@changes.size {
    if @can_rest_on(at, removal) {
      result.seniority is :established(count) and count <= @past_size(at)
    }
  }

  claim if result.seniority is :established(count) {
    any at in 0..@changes.size { @can_rest_on(at, removal) and count == @past_size(at) }
  }

  grants = @moderator_grants[Int(removal.author)].filter(at => {
    removal.knew_of(@changes[at])
      and @states[at] is :settled(:stands)
      and @support(at, removal) is not :lost
  })

  earlier_counts = grants.map(at => @changes.count(other => @changes[at].knew_of(other)))
  prove every at in @moderator_grants[Int(removal.author)] {
    if @can_rest_on(at, removal) { grants.has(at) }
  }

  prove every i in 0..grants.size { earlier_counts[i] == @past_size(grants[i]) }

  prove every at in 0..@changes.size {
    if @can_rest_on(at, removal) { grants.has(at) }
  }

  seniority: Seniority = match earlier_counts.min() {
    some(count) => :established(count)
    none => :in_dispute
  }

  Party { removal, seniority, rivals: @rivals(removal, grants) }
}

// The open removals that would end one of those grants before this removal.
fn Resolver.rivals(self, removal: Change, grants: [Size]) -> List<Id> {
  grants.flat_map(at => {
    :in_doubt(threats) = @support(at, removal) else panic("the removal is open")
    threats.map(threat => @changes[threat].id)
  })
}

// The grant stands, and nothing that's settled so far has ended it for this change.
spec fn Resolver.can_rest_on(self, at: Int, change: Change) -> Bool {
  0 <= at < @changes.size
    and appoints(@changes[at], change)
    and @states[at] is :settled(:stands)
    and not settled_only(@changes, @states).can_lapse(at, change)
}

// No invitation or promotion that's known to stand allows the open removal, so its author's role
// hangs on the standoff.
spec fn Resolver.is_in_dispute(self, removal: Change) -> Bool {
  every at in 0..@changes.size { not @can_rest_on(at, removal) }
}

spec fn Resolver.past_size(self, at: Int) -> Int {
  if 0 <= at < @changes.size { @changes.count(other => @changes[at].knew_of(other)) } else { 0 }
}
