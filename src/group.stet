// The group as one phone sees it.
import ./change { Change, Id, Person, Role }
import ./membership { Member, Ruling }
import ./phone { Phone }
import ./resolution
import ./rules
import ./standoff { Rule }

pub data Group { rulings: List<Ruling>, members: List<Member> }

// The claims here are what the program promises about the group on a phone. README.md numbers the
// rules, and says the same in plain words.
pub fn Group.on(phone: Phone, rule: Rule) -> Group {
  // Members

  // Someone is a member exactly if they have an invitation that stands, and that knew of each of
  // their removals and departures that stands. The founding counts as an invitation.
  claim every person: Person {
    (any member in result.members { member.person == person })
      == membership.is_admitted(result.rulings, person)
  }

  // A member is a moderator exactly if one of those invitations made them one, or a promotion that
  // stands and that knew of the same removals and departures.
  claim every member in result.members {
    (member.role == :moderator) == membership.is_moderator(result.rulings, member.person)
  }

  // An invitation made without knowledge of a removal or a departure never undoes it.
  claim every exit in result.rulings {
    every member in result.members {
      if exit.stands() and exit.change.takes_out(member.person) {
        any held in phone.held { held.admits(member.person) and held.knew_of(exit.change) }
      }
    }
  }

  // Whatever else happens, someone who left is back only by an invitation that knew of it.
  claim every exit in phone.applied() {
    if exit.action is :leave and result.role_of(exit.author) is not none {
      any held in phone.held { held.admits(exit.author) and held.knew_of(exit) }
    }
  }

  // Under "removals stand", the same goes for someone whose removal the phone has applied.
  claim every exit in phone.applied() {
    if rule is :removals_stand
        and exit.action is :remove(whom)
        and result.role_of(whom) is not none {
      any grant in phone.applied() { grant.admits(whom) and grant.knew_of(exit) }
    }
  }

  // Promotions

  // A promotion that stands makes a moderator, until a removal or a departure that knew of it.
  claim every promotion in result.rulings {
    if promotion.stands() and promotion.change.action is :promote(whom) {
      result.role_of(whom) == :moderator or has_gone_since(result.rulings, whom, promotion.change)
    }
  }

  // A promotion gives no say to someone who never joined.
  claim every promotion in result.rulings {
    if promotion.stands() and promotion.change.action is :promote(whom) {
      any grant in result.rulings { grant.stands() and grant.change.admits(whom) }
    }
  }

  // Verdicts

  // The rulings are on the changes that aren't waiting, and on no others.
  claim result.rulings.map(ruling => ruling.change) == phone.applied()

  // Under "removals stand" every removal stands by that rule, and otherwise nothing does.
  claim every ruling in result.rulings {
    (ruling.verdict is :stands_by_rule)
      == (rule is :removals_stand and ruling.change.action is :remove(_))
  }

  // Outside a standoff, any other change stands exactly if rules 1 to 3 say so.
  claim every ruling in result.rulings { rules.obeys_rules(result.rulings, ruling) }

  // A standoff is declared only where those rules can't decide.
  claim every ruling in result.rulings {
    if rules.is_from_standoff(ruling.verdict) {
      resolution.is_deadlocked(result.rulings, ruling.change)
    }
  }

  // A change that nothing conflicts with stands, under every rule.
  claim every at, ruling in result.rulings {
    if rules.is_unchallenged(result.rulings, at) { ruling.verdict is :stands | :stands_by_rule }
  }

  // A removal by a moderator in good standing is canceled only by seniority, and only under the
  // rule that says so.
  claim every exit in result.rulings {
    if exit.change.action is :remove(_) and rules.is_justified(result.rulings, exit.change) {
      exit.stands() or (rule is :senior_stays and exit.verdict is :canceled(:outranked))
    }
  }

  // Unless it lost by seniority, a canceled change has a reason that's enough to cancel it.
  claim every ruling in result.rulings {
    if ruling.verdict is :canceled(reason) and rules.is_founded_once(result.rulings) {
      reason is :outranked or rules.is_enough(result.rulings, reason, ruling.change)
    }
  }

  rulings = resolution.resolve(phone.applied(), rule)
  prove every promotion in rulings {
    if promotion.stands() and promotion.change.action is :promote(whom) {
      membership.is_moderator(rulings, whom) or has_gone_since(rulings, whom, promotion.change)
    }
  } by {
    // This needs only that the promotion obeys the rules, and that ids are distinct.
    promotion_lasts(rulings, promotion)
  }

  Group { members: membership.members(rulings), rulings }
}

spec fn has_gone_since(rulings: [Ruling], person: Person, change: Change) -> Bool {
  any exit in rulings {
    exit.stands() and exit.change.takes_out(person) and exit.change.knew_of(change)
  }
}

// Any earlier exit was known both to the promotion and to the invitation that it rests on.
proof fn promotion_lasts(rulings: [Ruling], promotion: Ruling) {
  require rulings.has(promotion) and rules.obeys_rules(rulings, promotion)
  require every other in rulings { other == promotion or other.change.id != promotion.change.id }

  claim if promotion.stands() and promotion.change.action is :promote(whom) {
    membership.is_moderator(rulings, whom) or has_gone_since(rulings, whom, promotion.change)
  }
}

// Returns none for someone who isn't in the group.
pub fn Group.role_of(self, person: Person) -> Role? {
  @members.first_where(member => member.person == person)?.role
}

// Returns none for a change that's waiting, or that hasn't arrived.
pub fn Group.ruling(self, id: Id) -> Ruling? {
  @rulings.first_where(ruling => ruling.change.id == id)
}

// Phones that hold the same changes show the same members and the same rulings.
pub proof fn same_changes_show_the_same_group(a: Phone, b: Phone, rule: Rule) {
  require phone.hold_the_same(a, b)

  claim Group.on(a, rule) == Group.on(b, rule)

  phone.arrival_order_is_forgotten(a, b)
}
