// A script as text that people can read and write. README.md describes the format.
import ./change { Id, Person, max_phones }
import ./script { Entry, Script }
import ./standoff { Rule }
import ./step { Step }
import ./world { PhoneCount }

pub data BadLine { number: Int, problem: Text }

type Problem { text: Text }

pub fn write(script: Script) -> Text {
  var text = ""
  for line in script.introduction { text.add("# {line}".trim_end() + "\n") }
  text.add("phones {script.phones}\nrule {script.rule.title}\n\n")
  for at, entry in script.entries {
    text.add("{at + 1}. {sentence(entry.step)}\n")
    for line in entry.note { text.add("   # {line}".trim_end() + "\n") }
  }

  text
}

pub fn sentence(step: Step) -> Text {
  match step {
    :invite(by, whom, :member) => "{by.title} invites {whom.title}"
    :invite(by, whom, :moderator) => "{by.title} invites {whom.title} as moderator"
    :promote(by, whom) => "{by.title} promotes {whom.title}"
    :remove(by, whom) => "{by.title} removes {whom.title}"
    :leave(by) => "{by.title} leaves"
    :say(by, text) => "{by.title} says \"{text}\""
    :exchange(by, other) => "{by.title} exchanges with {other.title}"
    :exchange_all => "Everyone exchanges"
    :pass(by, id, to) => "{by.title} passes #{id} to {to.title}"
  }
}

// The numbers in a file are only labels, so that a line can be added without renumbering the rest.
type Reader { script: Script, steps_by_label: Map<Int, Id> }

pub fn read(text: Str) -> Script {
  var reader = Reader { script: Script {}, steps_by_label: Map.of_pairs([(0, Id(0))]) }
  for at, line in text.trim_prefix("\u{feff}").lines() {
    reader.read_line(line.trim()) catch problem {
      fail BadLine { number: at + 1, problem: problem.text }
    }
  }

  reader.script
}

fn Reader.read_line(edit self, line: Str) {
  if line.is_empty() { return }
  if line.strip_prefix("#") is some(comment) { return @add_comment(comment.trim()) }

  lower = line.lower_ascii()
  words = lower.words().list()
  match words {
    ["phones" | "rule", ..] if not @script.entries.is_empty() => {
      fail Problem { text: "`{words[0]}` has to come before the first step" }
    }
    ["phones", ..] => @script.phones = read_phone_count(words[1..].join(" "))
    ["rule", ..] => @script.rule = read_rule(words[1..].join(" "))
    else => @add_step(line)
  }
}

fn Reader.add_comment(edit self, comment: Str) {
  if @script.entries.is_empty() { return @script.introduction.push(comment) }
  @script.entries[@script.entries.size - 1].note.push(comment)
}

fn read_phone_count(digits: Str) -> PhoneCount {
  if digits.to_int() is some(number) and PhoneCount.of(number) is some(count) { return count }
  fail Problem { text: "there can be 2 to {max_phones} phones" }
}

fn read_rule(title: Str) -> Rule {
  Rule.all.first_where(rule => rule.title == title)
    else fail Problem { text: "the rule is either `both go`, `senior stays` or `removals stand`" }
}

fn Reader.add_step(edit self, line: Str) {
  (before_dot, after_dot) = line.cut('.')
  if before_dot.to_int() is some(label) and after_dot is some(rest) {
    if @steps_by_label.has(label) {
      fail Problem { text: "the number {label} is already in use" }
    }

    @script.entries.push(Entry { step: @read_step(rest) })
    @steps_by_label[label] = @script.entries.size
  } else {
    @script.entries.push(Entry { step: @read_step(line) })
  }
}

fn Reader.read_step(self, line: Str) -> Step {
  (before_quote, quoted) = line.cut('"')
  lower = before_quote.lower_ascii()
  match (lower.words().list(), quoted) {
    ([by, "says"], some(rest)) => {
      text = rest.strip_suffix("\"") else fail Problem { text: "the message has no closing quote" }
      :say(@person(by), text)
    }
    ([by, "invites", whom] | [by, "invites", whom, "as", "member"], none) =>
      :invite(@person(by), @person(whom), :member)
    ([by, "invites", whom, "as", "moderator"], none) =>
      :invite(@person(by), @person(whom), :moderator)
    ([by, "promotes", whom], none) => :promote(@person(by), @person(whom))
    ([by, "removes", whom], none) => :remove(@person(by), @person(whom))
    ([by, "leaves"], none) => :leave(@person(by))
    ([by, "exchanges", "with", other], none) => :exchange(@person(by), @person(other))
    (["everyone", "exchanges"], none) => :exchange_all
    ([by, "passes", label, "to", to], none) => :pass(@person(by), @labeled(label), @person(to))
    else => fail Problem {
      text: "expected a step, such as `Ann invites Ben` or `Ann exchanges with Cy`",
    }
  }
}

fn Reader.person(self, name: Str) -> Person {
  if Person.from_name(name) is some(person) and Int(person) < @script.phones { return person }
  names = Person.all[..@script.phones].map(person => person.title).join(", ")
  fail Problem { text: "`{name}` isn't one of the {@script.phones} phones ({names})" }
}

fn Reader.labeled(self, word: Str) -> Id {
  if word.trim_prefix("#").to_int() is some(label) and @steps_by_label.get(label) is some(id) {
    return id
  }

  fail Problem { text: "no earlier step is numbered {word}" }
}
