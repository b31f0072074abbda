// The comparison: a column for each rule, above a row for each step that they treat differently.
import bytes { encode_to, try_decode }
import extra/term_ui as ui
import extra/tui { Run }
import ./app { App }
import ./change { Id }
import ./comparison { Column, Comparison, Mark, Row }
import ./findings { Findings, Mention }
import ./look { run }
import ./phone_pane
import ./script_file
import ./standoff { Rule }

pub fn show(state: App, compared: Comparison) {
  ui.label(
    " Step {state.step()} of {state.script.entries.size}, once all have caught up:",
    style: look.muted,
  )
  ui.with_size(
    height: :weighted(6),
    (width, height) => show_columns(state, compared.columns, width, height),
  )
  ui.panel("Where the rules differ", height: :weighted(5), border_style: look.muted, () => {
    if compared.picked() is some(picked) {
      ui.with_size((width, _) => show_rows(state, compared.rows, picked, width))
    } else {
      ui.text("The rules agree so far.")
    }
  })
}

// The columns scroll together, but each stops at its own end, so that a short one stays in view.
fn show_columns(state: App, columns: [Column], width: Size, height: Size) {
  page = max(height - 3, 1)  // The borders take two lines, and one line is shown again.
  lines = if ui.is_pressed(:page_down) { page } else if ui.is_pressed(:page_up) { -page } else { 0 }
  room = max(width / columns.size - 3, 1)  // The borders and the scrollbar take three cells.
  ui.row(height: :fill, () => {
    for column in columns { show_column(state, column, room, scroll_by: lines) }
  })
}

fn show_column(state: App, column: Column, room: Size, scroll_by: Int) {
  is_chosen = column.rule == state.script.rule
  (pointer, border) = if is_chosen { ("▶ ", look.key) } else { ("", look.muted) }
  title = "{pointer}{column.rule.title}"
  ui.panel(title, width: :fill, height: :fill, border_style: border, () => {
    // The name makes it start at the top again for another step.
    name = "{state.step()} {column.rule.title}"
    if scroll_by != 0 { ui.scroll_by(name, scroll_by) }
    ui.scroll(name, takes_focus: false, () => {
      ui.styled_text(phone_pane.member_list(column.members))
      show_findings(column.findings, room)
    })
  })
}

fn show_findings(found: Findings, room: Size) {
  if found.has_no_moderator { ui.text("No moderator", style: look.alarm) }
  show_finding("Still in", found.still_in.map(with_removals), room)
  show_finding("Pushed through", found.pushed_through.map(id => "#{id}"), room)
  show_finding("Never joined", found.never_joined.map(with_messages), room)
}

// This space keeps a name on the same line as its first number. It's drawn as an ordinary one.
const tie = "\u{a0}"

fn show_finding(heading: Str, items: [Text], room: Size) {
  if items.is_empty() { return }
  for line in tui.wrap([run("{heading}: ", look.alarm), run(items.join(", "))], room) {
    ui.styled_text(line.map(part => run(part.text.replace(tie, " "), part.style)))
  }
}

fn with_removals(mention: Mention) -> Text { "{mention.person.title}{tie}({numbers(mention.ids)})" }

fn with_messages(mention: Mention) -> Text {
  match mention.ids.size {
    0 => mention.person.title
    1 => "{mention.person.title}{tie}(message{tie}{numbers(mention.ids)})"
    else => "{mention.person.title}{tie}(messages{tie}{numbers(mention.ids)})"
  }
}

fn numbers(ids: [Id]) -> Text { ids.map(id => "#{id}").join(", ") }

// Each mark is drawn below the middle of its rule's heading.
const headings: List<Text> = Rule.all.map(rule => "  {rule.title}")
const marks_width = headings.sum(heading => heading.size)

fn show_rows(state: App, rows: [Row], picked: Size, width: Size) {
  number_width = "#{state.step()}".size
  room = max(width - marks_width - number_width - 3, 0)  // The pointer and two gaps take three.
  step = rows[picked].step
  parts = words_in_parts(state, step, room)
  ui.row(() => {
    if parts.size > 1 { ui.label("←→ read the rest of #{step}", style: look.key) }
    ui.label(headings.join(""), style: look.muted, align: :right, width: :fill)
  })

  picked_words = parts[part_being_read(step, parts.size)]
  ui.canvas((edit frame) => look.draw_rows(edit frame, rows.size, picked, at => {
    number = "#{rows[at].step}".pad_start(number_width)
    words = if at == picked { picked_words } else { words_in_parts(state, rows[at].step, room)[0] }
    step_row("{number} {words}", rows[at].marks, is_picked: at == picked)
  }))
}

// Which part of the picked row's words is shown. ← and → turn to another, and picking another step
// starts at the first again.
fn part_being_read(step: Id, count: Size) -> Size {
  var shown = 0
  ui.with_state("part", "{step}", 0, try_decode<Int>, encode_to<Int>, (edit part) => {
    turn = if ui.is_pressed(:right) { 1 } else if ui.is_pressed(:left) { -1 } else { 0 }
    part = (part + turn).clamp(0, count - 1)
    shown = part
  })

  shown
}

// The step's words in parts that each fill the room, with an ellipsis wherever they're cut.
fn words_in_parts(state: App, step: Id, room: Size) -> List<Text> {
  // A tab is drawn wider than it measures, and would push the marks aside.
  words = script_file.sentence(state.script.entries[step - 1].step).replace("\t", " ")
  room_for_words = if tui.display_width(words) <= room { room } else { max(room - 2, 1) }
  lines = tui.wrap([run(words)], room_for_words)
  List.filled_by(lines.size, at => {
    var part = if at > 0 { "…" } else { "" }
    part.add(lines[at].map(piece => piece.text).join("").trim_end())
    if at < lines.size - 1 { part.add("…") }
    part + " ".repeat(max(room - tui.display_width(part), 0))
  })
}

fn step_row(words: Str, marks: [Mark], is_picked: Bool) -> List<Run> {
  var runs: List<Run> = [run("{if is_picked { "▶" } else { " " }} {words}")]
  for at, mark in marks {
    sign = look.of_mark(mark)
    width = headings[at].size
    runs.push(run(sign.symbol.pad_start(width / 2 + 2).pad_end(width), sign.style))
  }

  for edit part in runs { part.style.reverse = is_picked }
  runs
}
