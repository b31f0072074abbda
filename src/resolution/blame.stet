// Picks the reason that a canceled change shows.
part of resolution

// When none of the grants holds for the change, this is the one whose loss explains that. A
// canceled one made no difference, unless all that aren't canceled had been ended before it was
// made.
fn Resolver.grant_to_blame(self, grants: [Size], change: Change) -> Size? {
  proved require every at in grants { at < @changes.size }
  claim (result is none) == every at in grants { not change.knew_of(@changes[at]) }
  claim if result is some(lost) { grants.has(lost) and change.knew_of(@changes[lost]) }
  claim if result is some(lost) { is_to_blame(@changes, @states, grants, lost, change) }

  known = grants.filter(at => change.knew_of(@changes[at]))
  ended =
    known.filter(at => @states[at] is not :settled(:canceled(_))).max() else return known.last()
  prove every at in grants {
    if at > ended and change.knew_of(@changes[at]) { is_canceled(@states[at]) }
  }

  @successor(known, ended, change) else ended
}

// The latest of the grants that knew of a removal or a departure which ends the earlier one.
fn Resolver.successor(self, grants: [Size], earlier: Size, change: Change) -> Size? {
  claim match result {
    some(later) => grants.has(later) and succeeds_grant(@changes, @states, later, earlier, change)
    none => every at in grants { not succeeds_grant(@changes, @states, at, earlier, change) }
  }

  endings = @exits[Int(@changes[earlier].subject())].filter(exit => {
    @states[exit] is not :open(_) | :settled(:canceled(_))
      and not @changes[earlier].knew_of(@changes[exit])
      and not @changes[exit].knew_of(change)
  })

  prove every exit in 0..@changes.size {
    endings.has(exit) == ends(@changes, @states, exit, earlier, change)
  }

  grants.last_where(at => endings.any(exit => @changes[at].knew_of(@changes[exit])))
}
