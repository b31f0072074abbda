// The questions that the interface can be waiting for an answer to.
import ./change { Id, Person }
import ./group { Group }
import ./step { Step }

// A step that still needs a second person.
pub type Question = invite | make_moderator | remove | exchange | pass(Id)

// The ways of leaving a script behind.
pub type WayOut = quit | open

pub type Prompt =
  // The choices are the people for whom the step wouldn't be refused.
  | person(Question, choices: List<Person>)
  | message(draft: Text)
  | examples
  | help
  | replace_file(name: Text)
  | unsaved(WayOut)

// `seen` is the group on the phone that takes the step.
pub fn Question.step(self, by: Person, other: Person, seen: Group) -> Step {
  match self {
    :invite => :invite(by, other, :member)
    :make_moderator if seen.role_of(other) is none => :invite(by, other, :moderator)
    :make_moderator => :promote(by, other)
    :remove => :remove(by, other)
    :exchange => :exchange(by, other)
    :pass(id) => :pass(by, id, other)
  }
}

pub fn Question.wording(self, by: Person) -> Text {
  match self {
    :invite => "{by.title} invites whom?"
    :make_moderator => "{by.title} promotes whom, or invites whom as moderator?"
    :remove => "{by.title} removes whom?"
    :exchange => "{by.title} exchanges histories with whom?"
    :pass(id) => "{by.title} passes only #{id} to whom?"
  }
}
