// Scripts that a test writes out, with "; " between their lines.
import ../scene { Scene }
import ../script { Script }
import ../script_file
import ../standoff { Rule }
import ../world { PhoneCount }

// The usual openings. Each leaves Ann and Ben as moderators on every phone, with any others as
// plain members, and has as many steps as members.
pub const group_of_two = "Ann invites Ben as moderator; Everyone exchanges"
pub const group_of_three = "Ann invites Ben as moderator; Ann invites Cy; Everyone exchanges"

pub const group_of_four =
  "Ann invites Ben as moderator; Ann invites Cy; Ann invites Dee; Everyone exchanges"

pub fn script_of(lines: Str, rule: Rule = :both_go, phones: PhoneCount = 5) -> Script {
  script_file.read("phones {phones}; rule {rule.title}; {lines}".replace("; ", "\n"))
}

// The scene after that script's last step.
pub fn scene_of(lines: Str, rule: Rule = :both_go, phones: PhoneCount = 5) -> Scene {
  Scene.new(script_of(lines, rule, phones).played(), rule)
}
