// The questions that the interface can be waiting for an answer to.
import ./change { Id, Person }
import ./step { Step }

// A step that still needs a second person.
pub type Question = invite | invite_as_moderator | remove | exchange | pass(Id)

// The ways of leaving a script behind.
pub type WayOut = quit | open

pub type Prompt =
  // The choices are the people for whom the step wouldn't be refused.
  | person(Question, choices: List<Person>)
  | message(draft: Text)
  | examples
  | help
  | replace_file(name: Text)
  | unsaved(WayOut)

pub fn Question.step(self, by: Person, other: Person) -> Step {
  match self {
    :invite => :invite(by, other, :member)
    :invite_as_moderator => :invite(by, other, :moderator)
    :remove => :remove(by, other)
    :exchange => :exchange(by, other)
    :pass(id) => :pass(by, id, other)
  }
}

pub fn Question.wording(self, by: Person) -> Text {
  match self {
    :invite => "{by.title} invites whom?"
    :invite_as_moderator => "{by.title} invites whom as moderator?"
    :remove => "{by.title} removes whom?"
    :exchange => "{by.title} exchanges histories with whom?"
    :pass(id) => "{by.title} passes only #{id} to whom?"
  }
}
