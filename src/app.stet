// The state of the interface, and what the user can do to it. It knows nothing about the screen.
import ./change { Id, Person, max_phones }
import ./comparison { Comparison }
import ./examples
import ./explanation
import ./notice { Notice }
import ./prompt { Prompt, Question }
import ./scene { Scene }
import ./script { Deleted, Entry, Script }
import ./step { Step }
import ./world { Delivery, Refusal, World }

pub const default_message = "Hello, everyone"

type Version { script: Script, step: Id }

// The right to replace the file belongs to one script, so it's put away and brought back with it.
type Undoable = edited(Version) | closed(Version, replaceable_text: Text?)

// The state is copied for each key, so the large parts are shared.
pub type App {
  pub readonly script: Script,
  // The world after the script's last step, and the scene at the step that's being shown.
  pub readonly ending: Frozen<World>,
  pub readonly scene: Frozen<Scene>,
  // The phone that's picked, and the change or message that's being explained.
  pub readonly phone: Person = :ann,
  pub readonly selected: Id = 0,
  // This is none while the comparison is closed. While it's open, the steps mustn't be edited.
  pub readonly comparison: Comparison? = none,
  // A remark on the last key, such as why a step was refused.
  pub notice: Notice? = none,
  pub prompt: Prompt? = none,
  undo_history: List<Frozen<Undoable>> = [],
  // The steps in the script's file, and that file's text if saving may replace it without asking.
  saved_entries: List<Entry> = [],
  pub readonly replaceable_text: Text? = none,
}

pub fn App.new(take script: Script) -> App {
  App {
    ending: Frozen.of(script.played()),
    scene: Frozen.of(Scene.new(World.new(script.phones), script.rule)),
    script,
  }
}

pub fn App.step(self) -> Id { @scene.step() }

// Shows the phones as they were after that step, and points at what the step did.
pub fn App.go_to(edit self, step: Id) {
  @scene = Frozen.of(Scene.new(@ending.rewound(step), @script.rule))
  if edit @comparison is some(compared) { compared.go_to(step) }
  match @ending.outcomes[step] {
    :made(change) => (@phone, @selected) = (change.author, step)
    :sent(message) => (@phone, @selected) = (message.sender, step)
    :delivered(deliveries) if @most_notable(deliveries) is some(delivery) => {
      (@phone, @selected) = (delivery.to, delivery.id)
    }
    :delivered(_) | :refused(_) => {
      // Keeping the picked phone would make the screen depend on which way the user came.
      @phone = @script.entries[step - 1].step.actor() else :ann
      @selected = @latest_arrival()
    }
  }
}

// The last delivery of a canceled change or a highlighted message, or else just the last.
fn App.most_notable(self, deliveries: [Delivery]) -> Delivery? {
  notable = deliveries.last_where(delivery => match @ending.outcomes[delivery.id] {
    :made(change) => @scene.status(delivery.to, change) is :ruled(:canceled(_))
    :sent(message) => message.is_highlighted()
    :delivered(_) | :refused(_) => panic("only changes and messages are delivered")
  })

  notable else deliveries.last()
}

pub fn App.step_forward(edit self) {
  if @step() < @script.entries.size { @go_to(@step() + 1) }
}

pub fn App.step_back(edit self) {
  if @step() > 0 { @go_to(@step() - 1) }
}

// The selection stays, so that one change can be compared across phones.
pub fn App.pick_phone(edit self, index: Int) {
  if @scene.world.people().get(index) is some(person) { @phone = person }
}

// Moves through the picked phone's history, or to its end if the selection hasn't reached it.
pub fn App.move_selection(edit self, rows: Int) {
  arrivals = @scene.world.arrivals_on(@phone)
  @selected = match arrivals.find(@selected) {
    some(row) => arrivals[(row + rows).clamp(0, arrivals.size - 1)]
    none => @latest_arrival()
  }
}

fn App.latest_arrival(self) -> Id {
  @scene.world.arrivals_on(@phone).last() else panic("every phone has the founding")
}

pub fn App.open_comparison(edit self) { @comparison = Comparison.new(@script, @step()) }

pub fn App.close_comparison(edit self) { @comparison = none }

pub fn App.move_pick(edit self, rows: Int) {
  if edit @comparison is some(compared) { compared.move_pick(rows) }
}

// Closes the comparison, and shows the step of its picked row if it has one.
pub fn App.go_to_pick(edit self) {
  compared = @comparison.take() else panic("the comparison is open")
  if compared.picked() is some(at) { @go_to(compared.rows[at].step) }
}

// Adds a step after the one being shown, unless the phone refuses it.
pub fn App.add_step(edit self, step: Step) {
  if not @check(step) { return }
  @remember()
  @script.insert_after(@step(), step)
  @replay_after(@step())
  picked = @phone
  @go_to(@step() + 1)

  // The user's next step is likely to be on the same phone.
  if step is :exchange(by, _) | :pass(by, _, _) {
    @phone = by
  } else if @ending.outcomes[@step()] is :delivered([]) {
    @phone = picked
    @selected = @latest_arrival()
  }
}

// Returns false, with a notice that says why, if the step would be refused.
fn App.check(edit self, step: Step) -> Bool {
  refusal = @refusal(step) else return true
  @notice = :remark(explanation.of_refusal(refusal))
  false
}

// Asks for the step's second person, unless it would be refused whoever that is.
pub fn App.ask(edit self, question: Question) {
  others = @scene.world.people().filter(person => person != @phone)
  choices = others.filter(other => @refusal(@step_for(question, other)) is none)
  if not choices.is_empty() {
    @prompt = :person(question, choices)
    return
  }

  refusal = @refusal(@step_for(question, others[0])) else panic("every choice is refused")
  @notice = :remark(explanation.of_refusal_for_all(refusal))
}

// The step that the picked phone takes, if that person is the answer to the question.
pub fn App.step_for(self, question: Question, other: Person) -> Step {
  question.step(@phone, other, @scene.group_on(@phone))
}

fn App.refusal(self, step: Step) -> Refusal? { @scene.world.refusal(step, @script.rule) }

pub fn App.start_message(edit self) {
  if @check(:say(@phone, default_message)) { @prompt = :message("") }
}

// A step takes one line of the script's file, so a pasted line break becomes a space.
pub fn App.send_message(edit self) {
  some(:message(draft)) = @prompt.take() else panic("a message is being written")
  text = draft.words().list().join(" ")
  @add_step(:say(@phone, if text.is_empty() { default_message } else { text }))
}

pub fn App.delete_step(edit self) {
  if @step() == 0 {
    @notice = :remark("The start of the group can't be deleted.")
    return
  }

  @remember()
  deleted = @script.delete(@step())
  @replay_after(@step() - 1, deleted)
  @go_to(@step() - 1)
}

// Plays the same script under the next rule.
pub fn App.switch_rule(edit self) {
  @remember()
  @script.rule = @script.rule.next()
  @replay_after(0)
  @refresh()
}

pub fn App.add_phone(edit self) {
  if @script.phones == max_phones {
    @notice = :remark("Each of the {max_phones} digit keys already has a phone.")
    return
  }

  @remember()
  @script.phones += 1
  @ending = Frozen.of(@script.played())
  @refresh()
}

pub fn App.open(edit self, take script: Script) {
  closed = Undoable.closed(@version(), @replaceable_text.take())
  @undo_history.push(Frozen.of(closed))
  @show(script, 0)
}

pub fn App.mark_saved(edit self, text: Str) {
  @saved_entries = @script.entries
  @replaceable_text = text
}

pub fn App.has_unsaved_steps(self) -> Bool {
  not @script.entries.is_empty()
    and @script.entries != @saved_entries
    and examples.all.all(example => example.entries != @script.entries)
}

pub fn App.undo(edit self) {
  latest = @undo_history.pop() else {
    @notice = :remark("There's nothing to undo.")
    return
  }

  match latest {
    :edited(version) => @show(version.script, version.step)
    :closed(version, replaceable_text) => {
      @show(version.script, version.step)
      @replaceable_text = replaceable_text
    }
  }
}

fn App.version(self) -> Version { Version { script: @script, step: @step() } }

fn App.remember(edit self) { @undo_history.push(Frozen.of(Undoable.edited(@version()))) }

fn App.show(edit self, take script: Script, step: Id) {
  @script = script
  @ending = Frozen.of(@script.played())
  @go_to(step)
}

// Plays the steps after this one again. It reports what else the edit deleted, and warns if more
// steps are refused than before.
fn App.replay_after(edit self, step: Id, deleted: Deleted = Deleted {}) {
  var replayed = @ending.rewound(step)
  @script.play_on(edit replayed)
  refused = refused_count(replayed)
  if refused > refused_count(@ending) {
    @notice = :side_effects(deleted, refused)
  } else if not deleted.is_empty() {
    @notice = :side_effects(deleted, 0)
  }

  @ending = Frozen.of(replayed)
}

fn refused_count(played: World) -> Size { played.outcomes.count(outcome => outcome is :refused(_)) }

// Redraws the same step. The selection stays, unless the step that made it is now refused.
fn App.refresh(edit self) {
  @scene = Frozen.of(Scene.new(@ending.rewound(@step()), @script.rule))
  if @ending.outcomes[@selected] is :refused(_) { @selected = @latest_arrival() }
}
