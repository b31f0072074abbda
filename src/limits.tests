// The examples under "Other limits" in README.md.
import ./helpers/groups { roster }
import ./helpers/scripts { group_of_two, scene_of }
import ./scene { Scene }
import ./standoff { Rule }

fn ending(steps: Str, rule: Rule) -> Scene {
  scene_of("{group_of_two}; {steps}; Everyone exchanges", rule)
}

test "people who never join can empty the group" {
  allies = "Ann invites Cy as moderator; Ben invites Dee as moderator; Ann exchanges with Cy; Ben exchanges with Dee"
  expect roster(
    ending("{allies}; Cy removes Ben; Dee removes Ann", each(Rule.all)).caught_up.members
  ) == "nobody"
}

test "a moderator whose invitation is in dispute can take out a more senior one" {
  dispute = "Ann invites Cy as moderator; Ben invites Cy; Ann exchanges with Cy; Ben removes Cy"
  expect roster(
    ending("{dispute}; Cy removes Ann; Ann removes Ben", :senior_stays).caught_up.members
  ) == "Cy*"
}

test "an unrelated change can decide who's senior" {
  newcomers = "Ann invites Cy; Ann invites Dee; Everyone exchanges"
  feud = "Ben promotes Cy; Ann promotes Dee; Everyone exchanges; Cy removes Dee; Dee removes Cy"
  expect roster(ending("{newcomers}; {feud}", :senior_stays).caught_up.members) == "Ann* Ben* Cy*"
  expect roster(ending("{newcomers}; Ben invites Eve; {feud}", :senior_stays).caught_up.members)
    == "Ann* Ben* Dee* Eve"
}

test "a message isn't highlighted for a removal that its sender held as canceled" {
  newcomers = "Ann invites Cy as moderator; Ann invites Dee; Everyone exchanges"
  feud = "Ben removes Dee; Ann removes Ben; Cy removes Ann; Ann exchanges with Ben"
  scene = ending("{newcomers}; {feud}; Ann says \"secret\"", :both_go)
  [message] = scene.world.messages() else panic("there's one message")
  expect roster(scene.caught_up.members) == "Ben* Cy*"
  expect message.is_readable_by(:dee) and not message.is_highlighted()
}
