// What the bottom of the screen says about the last key, worded to fit the room that there is.
import io
import ./look
import ./script { Deleted }

pub type Notice =
  | remark(Text)
  // What an edit did besides. `refused` counts all the refused steps, or is 0 if there are no more
  // than before.
  | side_effects(Deleted, refused: Size)
  | saved(name: Text)
  | not_saved(io.Error)

pub fn Notice.wording(self, columns: Int) -> Text {
  match self {
    :remark(text) => text
    :side_effects(deleted, refused) => of_side_effects(deleted, refused, columns)
    :saved(name) => look.fit_path(name, columns, path => "Saved to {path}.")
    :not_saved(error) =>
      look.fit_path(error.path, columns, path => "Not saved: {io.Error { ..error, path }}")
  }
}

fn of_side_effects(deleted: Deleted, refused: Size, columns: Int) -> Text {
  in_full = also_deleted(deleted, "{deleted.passes.with_noun("step", "steps")} that passed it on")
  in_brief = also_deleted(deleted, deleted.passes.with_noun("pass", "passes"))
  if refused == 0 { return in_full }

  warning = "The script now has {refused.with_noun("refused step", "refused steps")}, marked ⊘."
  if deleted.is_empty() { return warning }

  brief_warning = "{refused.with_noun("step", "steps")} now refused."
  look.first_that_fits(
    ["{in_full} {warning}", "{in_full} {brief_warning}", "{in_brief} {brief_warning}"],
    columns,
  )
}

fn also_deleted(deleted: Deleted, passes: Str) -> Text {
  var parts = List<Text>()
  if deleted.passes > 0 { parts.push(passes) }
  if deleted.comment_lines > 0 {
    parts.push(deleted.comment_lines.with_noun("comment line", "comment lines"))
  }

  "Also deleted {parts.join(" and ")}."
}
