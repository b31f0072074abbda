// The list of examples and the help, which are drawn over the panes.
import extra/term_ui as ui
import extra/tui { Style }
import ./examples
import ./look { Sign }

const key_help = [
  ("Space b", "Take the next step, or go back one. Home and End jump."),
  ("←→ 1-9", "Pick a phone. ↑↓ pick a change on it to explain."),
  ("i r l", "Invite, remove or leave, on that phone."),
  ("m", "Promote a member, or invite someone else as moderator."),
  ("s", "Send a message to everyone who's in the group on that phone."),
  ("e a", "Exchange histories with one other phone, or among all."),
  ("p", "Pass on only the picked change, perhaps out of order."),
  ("x u", "Delete the current step. Undo any edit."),
  ("t +", "Switch to the next of the three rules. Add a phone."),
  ("c", "Compare the rules side by side. ↑↓ pick a step, Enter goes to it."),
  ("o w", "Open an example or an empty script. Save this one."),
]

// Each sign, with any sample that follows it, and its meaning.
const signs = [
  (Sign.stands, "", "The change stands."),
  (Sign.canceled, "", "The rules below canceled it."),
  (Sign.waiting, "", "It waits for changes that it builds on."),
  (Sign.crossed, "4,5", "It was made unaware of #4 and #5, and they of it."),
  (Sign.stray, "", "A message to someone whose removal the sender had missed."),
  (Sign.refused, "", "The phone refuses this step of the script."),
]

const findings = [
  ("No moderator", "The group has members, but none is a moderator."),
  ("Still in", "A member whose removal was canceled, and who wasn't invited back."),
  ("Pushed through", "A removal that stands, though the ordinary rules would cancel it."),
  ("Never joined", "Someone whose invitations were all canceled, and the messages to them."),
]

const rules = [
  "A removal cancels the invitations, promotions and removals by its target that the remover hadn't seen. Canceling an invitation or a promotion cancels what was done with it.",
  "An invitation or a promotion is canceled if it crosses that person's removal or departure. So is a promotion of someone who never joined.",
  "Removals that would cancel each other are in a standoff. Under \"both go\" they all stand. Under \"senior stays\", those aimed at whoever became a moderator first are canceled. \"First\" means that their invitation or promotion built on the fewest changes. A tie goes by name.",
  "A removal is decided last if its author's role hangs on the standoff. When every author's role is in dispute, all the removals stand.",
  "Under \"removals stand\", no removal is ever canceled, even if its author had been removed or never joined. Only invitations and promotions are canceled.",
]

pub fn show_help() {
  ui.dialog("help", "Help (↑↓ scroll, Esc closes)", width: :fixed(76), height: :percent(95), () => {
    ui.scroll("help", () => {
      for (keys, meaning) in key_help { define(keys, look.key, meaning) }
      ui.separator()
      for (sign, sample, meaning) in signs { define("{sign.symbol}{sample}", sign.style, meaning) }
      define("+ ^ - *", look.plain, "Invites, promotes, removes, moderator.")
      ui.separator()
      ui.text("What the comparison can find under a rule:")
      for (finding, meaning) in findings { define(finding, look.alarm, meaning, term_width: 16) }
      ui.separator()
      for rule in rules { ui.text("• {rule}") }
    })
  })
}

pub fn show_examples() {
  ui.dialog("examples", "Open a script (Esc closes)", width: :fixed(64), () => {
    for at, example in examples.all { define("{at + 1}", look.key, example.title()) }
    ui.separator()
    define("0", look.key, "An empty script, for a story of your own")
  })
}

fn define(term: Str, style: Style, meaning: Str, term_width: Size = 9) {
  ui.row(() => {
    ui.label(term, style: style, width: :fixed(term_width))
    ui.text(meaning, width: :fill)
  })
}
