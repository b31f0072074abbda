import ./helpers/groups { agreed_roster }
import ./scene { Scene }
import ./standoff { Rule }

test "each example ends as its notes say, on every phone and with no step refused" {
  (number, rule, members, highlighted) = each(
    (1, Rule.both_go, "Cy* Dee", 0),
    (1, Rule.senior_stays, "Ann* Cy* Dee", 0),
    (1, Rule.removals_stand, "Cy*", 0),
    (2, Rule.both_go, "Ann* Ben* Cy", 0),
    (3, Rule.both_go, "Ben* Cy", 0),
    (4, Rule.both_go, "Ann* Ben Cy", 1),
    (5, Rule.both_go, "Ann*", 0),
    (5, Rule.senior_stays, "Ann*", 0),
    (5, Rule.removals_stand, "nobody", 0),
    (6, Rule.both_go, "Ann* Ben*", 1),
  )
  scene = Scene.new(Script { ..all[number - 1], rule }.played(), rule)
  expect scene.world.outcomes.all(outcome => outcome is not :refused(_))
  expect scene.stray_count() == highlighted
  expect agreed_roster(scene) == members
}

test "each example is written as the program would save it" {
  for at, (_, contents) in files { expect script_file.write(all[at]) == contents.utf8_lossy() }
}
