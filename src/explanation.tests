import ./helpers/groups { agreed_roster }
import ./helpers/random_stories { random_script }
import ./helpers/scripts { group_of_three, group_of_two, scene_of }
import ./model { Model }
import ./standoff { Rule }

fn change(scene: Scene, id: Id) -> Change {
  :made(made) = scene.world.outcomes[id] else panic("step {id} made no change")
  made
}

// What Ann's phone says of that change once all have caught up. The steps are numbered from 4.
fn status_on_ann(steps: Str, id: Id, rule: Rule = :both_go) -> Text {
  scene = scene_of("{group_of_three}; {steps}; Everyone exchanges", rule)
  of_status(scene, :ann, change(scene, id))
}

test "a canceled change names what canceled it" {
  expect status_on_ann("Ann removes Ben; Ben invites Dee", 5)
    == "Canceled: Ann removed Ben in #4, without having seen this."
  expect status_on_ann("Ann invites Dee; Ann exchanges with Dee; Dee leaves; Ben invites Dee", 7)
    == "Canceled: Ben didn't know that Dee left in #6."
  expect status_on_ann("Ann removes Ben; Ben removes Ann", 5, :senior_stays)
    == "Canceled: it lost a standoff, where Ann was the senior moderator."

  with_ally = "Ann removes Ben; Ben invites Dee as moderator; Ben exchanges with Dee"
  expect status_on_ann("{with_ally}; Dee invites Eve", 7)
    == "Canceled: #5, which made Dee a moderator, was canceled."
  expect status_on_ann("{with_ally}; Dee removes Ann", 7)
    == "Canceled: #5, which made Dee a moderator, was canceled."
  expect status_on_ann("{with_ally}; Dee removes Ann", 4)
    == "It stands. It's in a standoff with someone whose own invitation was in dispute."
}

test "a canceled invitation isn't blamed if another made the author a moderator" {
  scene = scene_of(
    "Ann invites Ben as moderator; Ann invites Dee; Everyone exchanges; Ann removes Ben; Ann invites Cy as moderator; Ben invites Cy as moderator; Everyone exchanges; Ann removes Cy; Cy invites Eve; Everyone exchanges",
    each(Rule.all),
  )
  expect agreed_roster(scene) == "Ann* Dee"
  for person in scene.world.people() {
    expect of_status(scene, person, change(scene, 9))
      == "Canceled: Ann removed Cy in #8, without having seen this."
  }
}

test "a removal isn't blamed for what its target did after being invited back" {
  back = "Ann invites Dee as moderator; Ann removes Dee; Everyone exchanges; Ann removes Ben; Ben invites Dee as moderator"
  expect status_on_ann("{back}; Ben exchanges with Dee; Dee invites Eve", 10, each(Rule.all))
    == "Canceled: #8, which made Dee a moderator, was canceled."
}

test "a removal that stands in a standoff says so" {
  expect status_on_ann("Ann removes Ben; Ben removes Ann", each(4, 5))
    == "It stands. It's in a standoff, where each side's removal counts."
}

test "a removal that's outranked doesn't say that the senior moderator stays" {
  scene = scene_of(
    "{group_of_two}; Ben removes Ann; Ann invites Cy as moderator; Ann exchanges with Cy; Ann removes Ben; Cy removes Ann; Everyone exchanges",
    :senior_stays,
    phones: 3,
  )
  expect agreed_roster(scene) == "Ben* Cy*"
  for person in scene.world.people() {
    expect scene.group_on(person).rulings
        .filter(ruling => not ruling.stands())
        .map(ruling => ruling.change.id)
      == [3, 6]
    expect of_status(scene, person, change(scene, 3))
      == "Canceled: it lost a standoff, where Ann was the senior moderator."
  }
}

test "an explanation names the senior moderator if that decided it, and promises nobody a place" (
  seed: u64,
) {
  scene = Scene.new(random_script(seed, :senior_stays).played(), :senior_stays)
  plain = Model.of(scene.world)
  for person in scene.world.people() {
    changes = scene.world.phone(person).applied()
    fates = plain.fates(changes, :senior_stays)
    outsiders = Person.all.filter(other => scene.group_on(person).role_of(other) is none)
    for made in changes {
      words = of_status(scene, person, made)
      expect not (words.contains("stays") and outsiders.any(other => words.contains(other.title)))
      expect words.contains("lost a standoff, where {made.subject().title} was the senior")
        == (fates[made.id] == :outranked)
    }
  }
}

test "a removal says when it stands only because of \"removals stand\", on that phone" {
  only =
    "It stands only because of the rule \"removals stand\". The ordinary rules would cancel it:"
  crossed = "Ann removes Ben; Ben removes Cy"
  expect status_on_ann(crossed, 4, :removals_stand) == "It stands."
  expect status_on_ann(crossed, 5, :removals_stand)
    == "{only} Ann removed Ben in #4, without having seen this."

  with_ally = "Ann removes Ben; Ben invites Dee as moderator; Ben exchanges with Dee"
  expect status_on_ann("{with_ally}; Dee removes Cy", 7, :removals_stand)
    == "{only} #5, which made Dee a moderator, was canceled."

  apart = scene_of("{group_of_three}; {crossed}", :removals_stand)
  expect of_status(apart, :ben, change(apart, 5)) == "It stands."
}

test "a waiting change lists only what hasn't arrived" {
  scene = scene_of(
    "{group_of_three}; 4. Ann invites Dee; 5. Ann invites Eve; 6. Ann removes Cy; Ann passes #6 to Ben; Ann passes #6 to Cy; Ann passes #5 to Cy"
  )
  expect of_status(scene, :ben, change(scene, 6)) == "It waits for #4 and #5, which it builds on."
  expect of_status(scene, :cy, change(scene, 6)) == "It waits for #4, which it builds on."
  expect of_status(scene, :dee, change(scene, 6)) == "It hasn't reached Dee."
  expect scene.unseen_count(:cy) == 1 and scene.waiting_count(:cy) == 2
}

test "crossings that a phone has seen are told apart from those it hasn't" {
  scene = scene_of(
    "{group_of_three}; Ann invites Dee; Ben invites Eve; Cy leaves; Ann exchanges with Ben"
  )
  expect of_crossings(scene, :ann, change(scene, 2)) is none
  expect of_crossings(scene, :cy, change(scene, 6)) == "It crossed #4 and #5, which Cy hasn't seen."
  expect of_crossings(scene, :ann, change(scene, 4))
    == "Made unaware of #5, and vice versa. It also crossed #6, which Ann hasn't seen."
  expect of_step(scene) == "Ann gets #5. Ben gets #4."
}

test "a long delivery is summed up" {
  scene = scene_of("{group_of_three}; {"Ann says \"hi\"; ".repeat(5)}Ann exchanges with Ben")
  expect of_step(scene) == "Ben gets #4 and 4 more."
}

test "a step that does nothing says why" {
  expect of_step(scene_of("{group_of_three}; Everyone exchanges")) == "Nothing new changes hands."
  expect of_step(scene_of("{group_of_three}; Cy removes Ann"))
    == "This step is refused. On Cy's phone, Cy isn't a moderator."
}

test "only the sender and the recipients can read a message" {
  scene = scene_of(
    "{group_of_three}; Ann removes Cy; Ben says \"psst\"; Ben exchanges with Cy; Cy exchanges with Dee"
  )
  [message] = scene.world.messages() else panic("there's one message")
  expect message.is_highlighted()
  expect of_message(scene, :cy, message) == "To Ann and Cy: \"psst\""
  expect of_message(scene, :dee, message) == "To Ann and Cy. Dee carries it, but can't read it."
  expect of_message(scene, :ann, message) == "To Ann and Cy. It hasn't reached Ann."
}

test "a highlighted message says if the removal didn't last" {
  (steps, fate) = each(
    ("Ben removes Cy", ""),
    ("Ben removes Cy; Ann removes Ben", " That removal ends up canceled."),
    ("Ben removes Cy; Ben invites Cy", " Cy has been invited back."),
  )
  scene = scene_of("{group_of_three}; {steps}; Ann says \"psst\"")
  [message] = scene.world.messages() else panic("there's one message")
  expect message.is_highlighted()
  expect of_missed_exit(scene, message, message.missed[0])
    == "Ann sent it unaware that Ben removed Cy in #4.{fate}"
}
