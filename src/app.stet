// The state of the interface, and what the user can do to it. It knows nothing about the screen.
import ./change { Id, Person }
import ./scene { Scene }
import ./script { Script }
import ./world { World }

// The state is copied for each key, so the large parts are shared.
pub type App {
  pub readonly script: Script,
  // The world after the script's last step, and the scene at the step that's being shown.
  pub readonly ending: Frozen<World>,
  pub readonly scene: Frozen<Scene>,
  // The phone that's picked, and the change or message that's being explained.
  pub readonly phone: Person = :ann,
  pub readonly selected: Id = 0,
}

pub fn App.new(take script: Script) -> App {
  App {
    ending: Frozen.of(script.played()),
    scene: Frozen.of(Scene.new(World.new(script.phones), script.rule)),
    script,
  }
}

pub fn App.step(self) -> Id { @scene.step() }

// Shows the phones as they were after that step, and points at what the step did.
pub fn App.go_to(edit self, step: Id) {
  @scene = Frozen.of(Scene.new(@ending.rewound(step), @script.rule))
  match @ending.outcomes[step] {
    :made(change) => (@phone, @selected) = (change.author, step)
    :sent(message) => (@phone, @selected) = (message.sender, step)
    :delivered(deliveries) if deliveries.last() is some(last) => {
      (@phone, @selected) = (last.to, last.id)
    }
    :delivered(_) | :refused(_) => @selected = @latest_arrival()
  }
}

pub fn App.step_forward(edit self) {
  if @step() < @script.entries.size { @go_to(@step() + 1) }
}

pub fn App.step_back(edit self) {
  if @step() > 0 { @go_to(@step() - 1) }
}

// The selection stays, so that one change can be compared across phones.
pub fn App.pick_phone(edit self, index: Int) {
  if @scene.world.people().get(index) is some(person) { @phone = person }
}

// Moves through the picked phone's history, or to its end if the selection hasn't reached it.
pub fn App.move_selection(edit self, rows: Int) {
  arrivals = @scene.world.arrivals_on(@phone)
  @selected = match arrivals.find(@selected) {
    some(row) => arrivals[(row + rows).clamp(0, arrivals.size - 1)]
    none => @latest_arrival()
  }
}

fn App.latest_arrival(self) -> Id {
  @scene.world.arrivals_on(@phone).last() else panic("every phone has the founding")
}

// Plays the same script under the other rule for standoffs.
pub fn App.switch_rule(edit self) {
  @script.rule = @script.rule.other()
  @replay(@step())
}

// Keeps the picked phone and the selection, if the step that made it still makes something.
fn App.replay(edit self, step: Id) {
  @ending = Frozen.of(@script.played())
  @scene = Frozen.of(Scene.new(@ending.rewound(step), @script.rule))
  if @ending.outcomes[@selected] is :refused(_) { @selected = @latest_arrival() }
}
