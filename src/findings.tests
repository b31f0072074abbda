import ./helpers/random_stories { random_script }
import ./helpers/scripts { group_of_three, script_of }
import ./model { Model, is_invitation_of }
import ./standoff { Rule }
import ./world { World }

fn found_in(world: World, rule: Rule) -> Findings {
  Findings.of(world.caught_up(rule), world.messages())
}

fn found_after(steps: Str) -> Findings { found_in(script_of(steps).played(), :both_go) }

test "a group has no moderator only if it has members" {
  expect found_after("Ann invites Ben; Ann leaves").has_no_moderator
  expect not found_after(each("Ann invites Ben", "Ann leaves")).has_no_moderator
}

test "the founder has joined, even if inviting her back is canceled" {
  found = found_after(
    "Ann invites Ben as moderator; Ann invites Cy as moderator; Ann leaves; Everyone exchanges; Cy removes Ben; Ben invites Ann; Ben invites Dee"
  )
  expect found.never_joined == [Mention { person: :dee, ids: [] }]
}

test "a canceled invitation that knew of a removal doesn't account for being still in" {
  found =
    found_after("{group_of_three}; Ann removes Ben; Ben removes Cy; Ben invites Cy; Ben removes Cy")
  expect found.still_in == [Mention { person: :cy, ids: [5, 7] }]
}

// The findings as README.md words them, from the plain model's fates.
fn expected(world: World, rule: Rule) -> Findings {
  model = Model.of(world)
  fates = model.fates(model.changes, rule)
  standing = model.changes.filter(change => fates[change.id].is_standing())
  roles = Person.all.filter_map(person => model.role_of(person, standing))
  var found = Findings {
    has_no_moderator: roles.has(:member) and not roles.has(:moderator),
    still_in: [],
    pushed_through: [],
    never_joined: [],
  }

  for change in standing {
    if not model.is_justified(change, standing, standing) { found.pushed_through.push(change.id) }
  }

  for person in Person.all {
    grants = standing.filter(change => is_invitation_of(change, person))
    var removals = List<Id>(), messages = List<Id>()
    for id, outcome in world.outcomes {
      if outcome is :sent(message) and message.recipients.has(person) { messages.push(id) }
      if outcome is :made(change)
          and change.action == :remove(person)
          and not standing.has(change) {
        if grants.all(grant => not model.knew(grant, change)) { removals.push(id) }
      }
    }

    if model.role_of(person, standing) is not none and removals.size > 0 {
      found.still_in.push(Mention { person, ids: removals })
    }

    if grants.is_empty() and model.changes.any(change => is_invitation_of(change, person)) {
      found.never_joined.push(Mention { person, ids: messages })
    }
  }

  found
}

test "the findings are those of the plain model" (seed: u64, rule: Rule) {
  world = random_script(seed, rule).played()
  expect found_in(world, rule) == expected(world, rule)
}
