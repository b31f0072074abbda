// The row of phones. Each pane shows the members on that phone, and what it has seen.
import extra/term_ui as ui
import extra/tui { Frame, Run, Style }
import ./app { App }
import ./change { Change, Id, Person }
import ./look { Sign, run }
import ./membership { Member }
import ./message { Message }
import ./scene { Scene }

const min_pane_columns = 20

// In a narrower pane, "Ann removes Ben" is shortened to "Ann -Ben".
const min_columns_for_words = 24

// If the phones don't all fit, this shows the page that has the picked one.
pub fn show_all(state: App) {
  ui.with_size((columns, _) => {
    people = state.scene.world.people()
    shown = (columns / min_pane_columns).clamp(1, people.size)
    first = min(Int(state.phone) / shown * shown, people.size - shown)
    inner_columns = max(columns / shown - 2, 0)
    ui.row(height: :fill, () => {
      for person in people[first..first + shown] { show(state, person, inner_columns) }
    })

    if shown < people.size {
      ui.label(
        "← phones {first + 1}-{first + shown} of {people.size} →",
        style: look.muted,
        align: :center,
      )
    }
  })
}

// Every pane leaves room for the longest list of members, so that their histories line up.
fn rows_for_members(scene: Scene, columns: Size) -> Size {
  lists = scene.world.people().map(person => member_list(scene.group_on(person).members))
  lists.map(list => tui.wrap(list, max(columns, 1)).size).max() else panic("there are phones")
}

fn show(state: App, person: Person, columns: Size) {
  group = state.scene.group_on(person)
  (pointer, border) = if person == state.phone { ("▶ ", look.key) } else { ("", look.muted) }
  standing = if group.role_of(person) is none { " (not in)" } else { "" }
  title = "{pointer}{Int(person) + 1} {person.title}{standing}"
  ui.panel(title, width: :fill, height: :fill, border_style: border, () => {
    rows = rows_for_members(state.scene, columns)
    ui.column(height: :fixed(rows), () => ui.styled_text(member_list(group.members)))
    ui.label(progress(state.scene, person), style: look.muted)
    ui.canvas((edit frame) => draw_history(edit frame, state, person, columns))
  })
}

fn draw_history(edit frame: Frame, state: App, person: Person, columns: Size) {
  ids = state.scene.world.arrivals_on(person)
  focus = ids.find(state.selected) else (ids.size - 1)
  look.draw_rows(edit frame, ids.size, focus, at => history_row(state, person, ids[at], columns))
}

// Moderators have a star.
pub fn member_list(members: [Member]) -> List<Run> {
  if members.is_empty() { return [run("nobody", look.canceled)] }
  names =
    members.map(member => "{member.person.title}{if member.role == :moderator { "*" } else { "" }}")
  [run(names.join(" "), Style { color: :green, bold: true })]
}

fn progress(scene: Scene, person: Person) -> Text {
  match (scene.unseen_count(person), scene.waiting_count(person)) {
    (0, _) => "has every change"
    (unseen, 0) => "{unseen} unseen"
    (unseen, waiting) => "{unseen} unseen {waiting} waiting"
  }
}

fn history_row(state: App, person: Person, id: Id, columns: Size) -> List<Run> {
  number = "{id}".pad_start("{state.step()}".size)
  var runs = match state.scene.world.outcomes[id] {
    :made(change) => change_row(state, person, change, number, columns)
    :sent(message) => message_row(person, message, number, columns)
    :delivered(_) | :refused(_) => panic("only changes and messages arrive")
  }

  if id == state.selected {
    for edit part in runs {
      if person == state.phone { part.style.reverse = true } else { part.style.underline = true }
    }
  }

  runs
}

fn change_row(state: App, person: Person, change: Change, number: Str, columns: Size) -> List<Run> {
  sign = look.of_status(state.scene.status(person, change))
  text = "{sign.symbol} {number} {summary(change, columns >= min_columns_for_words)}"
  crossings = state.scene.crossings(person, change)
  if crossings.is_empty() { return [run(text, sign.style)] }

  crossed_style = Style { ..Sign.crossed.style, bold: crossings.has(state.selected) }
  [
    run(text, sign.style),
    run(crossing_list(crossings, columns - tui.display_width(text)), crossed_style),
  ]
}

// Lists as many whole numbers as fit, and ends in a plus if there are more.
fn crossing_list(ids: [Id], room: Int) -> Text {
  var list = " {Sign.crossed.symbol}"
  for at, id in ids {
    longer = "{list}{if at > 0 { "," } else { "" }}{id}"
    if tui.display_width(longer) + (if at < ids.size - 1 { 1 } else { 0 }) > room {
      return "{list}+"
    }

    list = longer
  }

  list
}

fn summary(change: Change, has_room: Bool) -> Text {
  (author, subject) = (change.author.title, change.subject().title)
  star = if change.role() == :moderator { "*" } else { "" }
  match change.action {
    :found => if has_room { "{author} starts group" } else { "{author} starts" }
    :invite(_, _) => "{author} {if has_room { "invites " } else { "+" }}{subject}{star}"
    :promote(_) => "{author} ^{subject}"
    :remove(_) => "{author} {if has_room { "removes " } else { "-" }}{subject}"
    :leave => "{author} leaves"
  }
}

fn message_row(person: Person, message: Message, number: Str, columns: Size) -> List<Run> {
  sign: Sign = if message.is_highlighted() { :stray } else { :muted }
  contents = if message.is_readable_by(person) { "\"{message.text}\"" } else { "(sealed)" }
  [
    run(
      tui.truncate("{sign.symbol} {number} {message.sender.title} {contents}", columns),
      sign.style,
    ),
  ]
}
