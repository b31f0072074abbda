// Stories in which members are promoted, from their scripts to what the phones make of them.
import ./change { Id, Person }
import ./comparison { Comparison, Row }
import ./explanation
import ./findings { Findings, Mention }
import ./helpers/groups { agreed_roster, roster }
import ./helpers/scripts { group_of_four, scene_of, script_of }
import ./look
import ./scene { Scene }
import ./standoff { Rule }

// The steps are numbered from 5. Unless a rule is given, the test runs under all three.
fn after_group_of_four(steps: Str, only: Rule? = none) -> Scene {
  scene_of("{group_of_four}; {steps}", only else each(Rule.all))
}

// The marks of the changes and refused steps after the opening, as Ann's phone has them.
fn Scene.marks(self) -> Text {
  @world.outcomes[5..]
    .filter_map(outcome => match outcome {
      :made(change) => "{look.of_status(@status(:ann, change)).symbol}"
      :refused(_) => "⊘"
      :sent(_) | :delivered(_) => none
    })
    .join(" ")
}

fn Scene.explained(self, id: Id, person: Person = :ann) -> Text {
  match @world.outcomes[id] {
    :made(change) => "{explanation.headline(change)}. {explanation.of_status(self, person, change)}"
    :refused(refusal) => explanation.of_refusal(refusal)
    :sent(_) | :delivered(_) => panic("step {id} is no change")
  }
}

const no_findings = Findings {
  has_no_moderator: false,
  still_in: [],
  pushed_through: [],
  never_joined: [],
}

test "the founder hands over, and her successor can act once he's heard" {
  scene = after_group_of_four(
    "Ann promotes Cy; Cy removes Dee; Ann leaves; Everyone exchanges; Cy removes Dee; Everyone exchanges"
  )
  expect scene.marks() == "✓ ⊘ ✓ ✓" and agreed_roster(scene) == "Ben* Cy*"
  expect scene.explained(5) == "Ann promotes Cy. It stands."
}

test "only a moderator promotes, and only a plain member, and an invitation is no promotion" {
  scene = after_group_of_four(
    "Cy promotes Dee; Ann promotes Ben; Ann promotes Eve; Ann invites Cy as moderator"
  )
  expect scene.marks() == "⊘ ⊘ ⊘ ⊘" and agreed_roster(scene) == "Ann* Ben* Cy Dee"
  expect scene.explained(5) == "On Cy's phone, Cy isn't a moderator."
  expect scene.explained(6) == "On Ann's phone, Ben is already a moderator."
  expect scene.explained(7) == "On Ann's phone, Eve isn't in the group."
  expect scene.explained(8) == "On Ann's phone, Cy is already in the group."
}

test "crossed promotions both stand, and a message sent meanwhile isn't stray" {
  scene =
    after_group_of_four("Ann promotes Cy; Ben promotes Cy; Dee says \"Hi\"; Everyone exchanges")
  expect scene.marks() == "✓ ✓" and agreed_roster(scene) == "Ann* Ben* Cy* Dee"
  [.., by_ann, by_ben] = scene.world.changes() else panic("there are two promotions")
  expect scene.crossings(:dee, by_ann) == [6] and scene.crossings(:dee, by_ben) == [5]
  expect scene.world.messages().size == 1 and scene.stray_count() == 0
}

test "a removed moderator's promotion is canceled, with what was done with it" {
  rule = each(Rule.all)
  steps =
    "Ann removes Ben; Ben promotes Cy; Ben exchanges with Cy; Cy removes Dee; Everyone exchanges"
  scene = after_group_of_four(steps, rule)
  expect scene.explained(6)
    == "Ben promotes Cy. Canceled: Ann removed Ben in #5, without having seen this."
  expect scene.explained(8).ends_with(": #6, which made Cy a moderator, was canceled.")
  expect agreed_roster(scene) == if rule == :removals_stand { "Ann* Cy" } else { "Ann* Cy Dee" }

  compared = Comparison.new(script_of("{group_of_four}; {steps}", rule), 9)
  still_in = Findings { ..no_findings, still_in: [Mention { person: :dee, ids: [8] }] }
  expect compared.rows == [Row { step: 8, marks: [:canceled, :canceled, :stands] }]
  expect compared.columns.map(column => column.findings)
    == [still_in, still_in, Findings { ..no_findings, pushed_through: [8] }]
}

test "a canceled promotion isn't blamed if another made the author a moderator" {
  (rule, phone) = (each(Rule.all), Person.all[each(0..5)])
  scene = after_group_of_four(
    "Ann removes Ben; Ann promotes Cy; Ben promotes Cy; Everyone exchanges; Ann removes Cy; Cy removes Dee; Everyone exchanges",
    rule,
  )
  reason = "Ann removed Cy in #9, without having seen this."
  if rule == :removals_stand {
    expect agreed_roster(scene) == "Ann*"
    expect scene.explained(10, phone)
      == "Cy removes Dee. It stands only because of the rule \"removals stand\". The ordinary rules would cancel it: {reason}"
  } else {
    expect agreed_roster(scene) == "Ann* Dee"
    expect scene.explained(10, phone) == "Cy removes Dee. Canceled: {reason}"
  }
}

test "a promotion by someone who never joined is canceled" {
  scene = after_group_of_four(
    "Ann removes Ben; Ben invites Eve as moderator; Ben exchanges with Eve; Eve promotes Cy; Everyone exchanges"
  )
  expect scene.explained(8)
    == "Eve promotes Cy. Canceled: #6, which made Eve a moderator, was canceled."
  expect agreed_roster(scene) == "Ann* Cy Dee"
  expect Findings.of(scene.caught_up, []).never_joined == [Mention { person: :eve, ids: [] }]
}

test "seniority dates from the promotion" {
  rule = each(Rule.all)
  scene = after_group_of_four(
    "Ann promotes Dee; Ann promotes Cy; Everyone exchanges; Cy removes Dee; Dee removes Cy; Everyone exchanges",
    rule,
  )
  expect (scene.marks(), agreed_roster(scene))
    == if rule == :senior_stays { ("✓ ✓ ✗ ✓", "Ann* Ben* Dee*") } else { ("✓ ✓ ✓ ✓", "Ann* Ben*") }
}

test "a promotion lasts only until a removal or a departure" {
  exit = each("Ann removes Cy", "Ann exchanges with Cy; Cy leaves; Ann exchanges with Cy")
  scene = after_group_of_four("Ann promotes Cy; {exit}; Ann invites Cy; Everyone exchanges")
  expect scene.marks() == "✓ ✓ ✓" and agreed_roster(scene) == "Ann* Ben* Cy Dee"
}

test "a promotion waits for the changes that it builds on" {
  early = "5. Ann invites Eve; 6. Ann promotes Cy; Ann passes #6 to Cy"
  scene = after_group_of_four(early)
  expect scene.explained(6, :cy) == "Ann promotes Cy. It waits for #5, which it builds on."
  expect roster(scene.group_on(:cy).members) == "Ann* Ben* Cy Dee"
  expect roster(after_group_of_four("{early}; Ann passes #5 to Cy").group_on(:cy).members)
    == "Ann* Ben* Cy* Dee Eve"
}

test "a promotion that knew of a canceled removal doesn't account for being still in" {
  scene = after_group_of_four(
    "Ann removes Ben; Ben removes Cy; Everyone exchanges; Ann promotes Cy",
    :both_go,
  )
  expect roster(scene.group_on(:ann).members) == "Ann* Cy* Dee"
  expect Findings.of(scene.caught_up, []).still_in == [Mention { person: :cy, ids: [6] }]
}

test "a promotion that crosses a removal or a departure is canceled" {
  (exit, words) = each(("Ben removes Cy", "Ben removed Cy"), ("Cy leaves", "Cy left"))
  scene = after_group_of_four("{exit}; Ann promotes Cy; Everyone exchanges")
  expect scene.explained(6) == "Ann promotes Cy. Canceled: Ann didn't know that {words} in #5."
  expect agreed_roster(scene) == "Ann* Ben* Dee"
}

test "a promotion doesn't carry over to someone who was removed and invited back meanwhile" {
  scene = after_group_of_four("Ben removes Cy; Ben invites Cy; Ann promotes Cy; Everyone exchanges")
  expect scene.marks() == "✓ ✓ ✗" and agreed_roster(scene) == "Ann* Ben* Cy Dee"
}

test "a member can't use a promotion to undo the removal that it crossed, or to hit back" {
  rule = each(Rule.both_go, Rule.senior_stays)
  scene = after_group_of_four(
    "Ben removes Cy; Ann promotes Cy; Ann exchanges with Cy; Cy removes Ben; Everyone exchanges",
    rule,
  )
  expect scene.marks() == "✓ ✗ ✗" and agreed_roster(scene) == "Ann* Ben* Dee"
}

test "a removed moderator can't undo that by promoting an ally" {
  scene = after_group_of_four(
    "Ann removes Ben; Ben promotes Cy; Ben exchanges with Cy; Cy removes Ann; Everyone exchanges",
    each(Rule.both_go, Rule.senior_stays),
  )
  expect scene.marks() == "✓ ✗ ✗" and agreed_roster(scene) == "Ann* Cy Dee"
  expect scene.explained(5).ends_with("someone whose own invitation or promotion was in dispute.")
}

// Cy, a moderator in good standing, promotes Eve, whom Ben invited after his removal.
const guest = "5. Ann promotes Cy; Ann removes Ben; Ann passes #5 to Cy; Ben invites Eve; Ben exchanges with Cy; Cy promotes Eve"

test "promoting someone who never joined neither brings them in nor lets them act" {
  scene = after_group_of_four(
    "{guest}; Cy exchanges with Eve; Eve removes Dee; Eve invites Dee; Everyone exchanges"
  )
  expect scene.explained(10) == "Cy promotes Eve. Canceled: #8, which invited Eve, was canceled."
  expect scene.explained(12).ends_with(": #10, which made Eve a moderator, was canceled.")
  expect scene.explained(13).contains("Canceled: #10") and scene.caught_up.role_of(:eve) is none
  expect Findings.of(scene.caught_up, []).never_joined == [Mention { person: :eve, ids: [] }]
}

test "another invitation saves that promotion only if its author knew of it" {
  unknown = after_group_of_four("{guest}; Ann invites Eve; Everyone exchanges")
  expect unknown.marks() == "✓ ✓ ✗ ✗ ✓" and agreed_roster(unknown) == "Ann* Cy* Dee Eve"

  known = guest.replace("Ben exchanges", "Cy invites Eve; Ben exchanges")
  expect agreed_roster(after_group_of_four("{known}; Everyone exchanges")) == "Ann* Cy* Dee Eve*"
}

test "a promotion is canceled if a removal that its author saw canceled stands after all" {
  // On Cy's phone, Eve's removal of Ben cancels his of Dee. But Ann removes Eve without seeing it.
  scene = after_group_of_four(
    "Ann promotes Cy; Ann invites Eve as moderator; Everyone exchanges; Ben removes Dee; Eve removes Ben; Ben exchanges with Cy; Eve exchanges with Cy; Cy promotes Dee; Ann removes Eve; Everyone exchanges",
    each(Rule.both_go, Rule.senior_stays),
  )
  expect scene.explained(12)
    == "Cy promotes Dee. Canceled: Ben removed Dee in #8, so Dee was no longer a member."
  expect agreed_roster(scene) == "Ann* Ben* Cy*"
}

test "that removal gets the blame, and not a canceled second invitation of the person promoted" {
  scene = after_group_of_four(
    "Ann promotes Cy; Ann promotes Dee; Everyone exchanges; Ben invites Eve; Dee invites Eve; Ben removes Eve; Dee removes Ben; Ben exchanges with Cy; Dee exchanges with Cy; Cy promotes Eve; Ann removes Dee; Everyone exchanges",
    each(Rule.both_go, Rule.senior_stays),
  )
  expect scene.marks() == "✓ ✓ ✓ ✗ ✓ ✗ ✗ ✓"
  expect scene.explained(14)
    == "Cy promotes Eve. Canceled: Ben removed Eve in #10, so Eve was no longer a member."
}
