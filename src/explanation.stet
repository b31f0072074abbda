// Says in words what became of a step, a change or a message, and why.
import ./change { Change, Id, Person }
import ./group { Group }
import ./membership { Reason, Verdict }
import ./message { Message }
import ./resolution
import ./scene { Scene }
import ./script_file
import ./step { Step }
import ./world { Refusal }

// Joins words as in "Ann, Ben and Cy".
fn listed(words: [Text]) -> Text {
  match words {
    [] => "nobody"
    [only] => only
    else => "{words[..words.size - 1].join(", ")} and {words[words.size - 1]}"
  }
}

fn numbers(ids: [Id]) -> Text { listed(ids.map(id => "#{id}")) }

pub fn headline(change: Change) -> Text {
  made_by = Step.making(change) else return "{change.author.title} starts the group"
  script_file.sentence(made_by)
}

pub fn of_refusal(refusal: Refusal) -> Text {
  match refusal {
    :not_in_group(on, whom) => "On {on.title}'s phone, {whom.title} isn't in the group."
    :already_in_group(on, whom) => "On {on.title}'s phone, {whom.title} is already in the group."
    :not_a_moderator(on) => "On {on.title}'s phone, {on.title} isn't a moderator."
    :already_a_moderator(on, whom) => "On {on.title}'s phone, {whom.title} is already a moderator."
    :not_held(on, id) => "{on.title}'s phone doesn't have #{id}."
    :same_person => "That takes two different people."
  }
}

// The same, when the step is refused whoever its second person is.
pub fn of_refusal_for_all(refusal: Refusal) -> Text {
  match refusal {
    :already_in_group(on, _) => "On {on.title}'s phone, everyone is already in the group."
    :already_a_moderator(on, _) => "On {on.title}'s phone, everyone is already a moderator."
    :not_in_group(on, whom) if whom != on => "On {on.title}'s phone, nobody else is in the group."
    else => of_refusal(refusal)
  }
}

fn delivery_list(ids: [Id]) -> Text {
  if ids.size <= 4 { numbers(ids) } else { "{numbers(ids[..1])} and {ids.size - 1} more" }
}

// What the latest step did, if that's more than making a change or a message.
pub fn of_step(scene: Scene) -> Text? {
  match scene.world.outcomes[scene.step()] {
    :made(_) | :sent(_) => none
    :refused(refusal) => "This step is refused. {of_refusal(refusal)}"
    :delivered([]) => "Nothing new changes hands."
    :delivered(deliveries) => scene.world.people()
      .filter_map(person => {
        ids = deliveries.filter(delivery => delivery.to == person).map(delivery => delivery.id)
        if ids.is_empty() { none } else { "{person.title} gets {delivery_list(ids)}." }
      })
      .join(" ")
  }
}

pub fn of_status(scene: Scene, person: Person, change: Change) -> Text {
  match scene.status(person, change) {
    :absent => "It hasn't reached {person.title}."
    :waiting => "It waits for {numbers(scene.awaited(person, change))}, which it builds on."
    :ruled(:stands_by_rule)
      if resolution.objection(scene.group_on(person).rulings, change) is some(reason) => "It stands only because of the rule \"removals stand\". The ordinary rules would cancel it: {of_reason(scene, change, reason)}"
    :ruled(:stands | :stands_by_rule) => "It stands."
    :ruled(:stands_in_standoff) =>
      "It stands. It's in a standoff, where each side's removal counts."
    :ruled(:prevails) => of_prevailing(scene.group_on(person))
    :ruled(:canceled(reason)) => "Canceled: {of_reason(scene, change, reason)}"
  }
}

// The verdict doesn't say which kind of grant was in dispute. It can't be a promotion on a phone
// that has applied none, so there the sentence leaves them out.
fn of_prevailing(seen: Group) -> Text {
  has_promotions = seen.rulings.any(ruling => ruling.change.action is :promote(_))
  grant = if has_promotions { "invitation or promotion" } else { "invitation" }
  "It stands. It's in a standoff with someone whose own {grant} was in dispute."
}

fn of_reason(scene: Scene, change: Change, reason: Reason) -> Text {
  (author, subject) = (change.author.title, change.subject().title)
  match reason {
    :unaware_of_exit(id) => "{author} didn't know that {exit_by_id(scene, id)}."
    :author_removed(id) => "{exit_by_id(scene, id)}, without having seen this."
    :author_grant_canceled(id) => "#{id}, which made {author} a moderator, was canceled."
    :subject_invitation_canceled(id) => "#{id}, which invited {subject}, was canceled."
    :subject_removed(id) => "{exit_by_id(scene, id)}, so {subject} was no longer a member."
    :outranked => "it lost a standoff, where {subject} was the senior moderator."
    :not_a_moderator => "{author} wasn't a moderator."
    :not_a_member => "{subject} wasn't a member."
  }
}

fn exit_by_id(scene: Scene, id: Id) -> Text {
  :made(exit) = scene.world.outcomes[id] else panic("a reason names a change")
  exit_clause(exit)
}

fn exit_clause(exit: Change) -> Text {
  if exit.action is :leave { return "{exit.author.title} left in #{exit.id}" }
  "{exit.author.title} removed {exit.subject().title} in #{exit.id}"
}

// Returns none if the change crossed no other.
pub fn of_crossings(scene: Scene, person: Person, change: Change) -> Text? {
  here = scene.crossings(person, change)
  elsewhere = scene.unseen_crossings(person, change)
  unseen = "{numbers(elsewhere)}, which {person.title} hasn't seen"
  match (here.is_empty(), elsewhere.is_empty()) {
    (true, true) => none
    (false, true) => "Made unaware of {numbers(here)}, and vice versa."
    (true, false) => "It crossed {unseen}."
    (false, false) => "Made unaware of {numbers(here)}, and vice versa. It also crossed {unseen}."
  }
}

pub fn of_message(scene: Scene, person: Person, message: Message) -> Text {
  addressed = "To {listed(message.recipients.map(recipient => "{recipient.title}"))}"
  if not scene.world.arrivals_on(person).has(message.id) {
    "{addressed}. It hasn't reached {person.title}."
  } else if message.is_readable_by(person) {
    "{addressed}: \"{message.text}\""
  } else {
    "{addressed}. {person.title} carries it, but can't read it."
  }
}

// Why the message is highlighted, for one of the exits that its sender missed.
pub fn of_missed_exit(scene: Scene, message: Message, exit: Change) -> Text {
  fate = if scene.caught_up.ruling(exit.id)?.verdict is some(:canceled(_)) {
    " That removal ends up canceled."
  } else if scene.caught_up.role_of(exit.subject()) is not none {
    " {exit.subject().title} has been invited back."
  } else {
    ""
  }

  "{message.sender.title} sent it unaware that {exit_clause(exit)}.{fate}"
}
