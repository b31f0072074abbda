// One script played under every rule, and how the rules differ at one of its steps.
import ./change { Id }
import ./findings { Findings }
import ./group { Group }
import ./membership { Member }
import ./scene { Scene }
import ./script { Script }
import ./standoff { Rule }
import ./world { Outcome, World }

// What became of a step, once all have caught up.
pub type Mark = stands | canceled | refused | stray | unmarked

// There's a mark for each step so far, by its number.
pub data Column { rule: Rule, members: List<Member>, findings: Findings, marks: List<Mark> }

// A step whose marks differ, with its mark in each column.
pub data Row { step: Id, marks: List<Mark> }

pub type Comparison {
  // The world after the script's last step, under each rule. Stepping only has to rewind them.
  endings: List<Frozen<World>>,
  pub readonly columns: List<Column> = [],
  pub readonly rows: List<Row> = [],
  // The pick is kept as a step, since rows come and go as the script is stepped through.
  picked_step: Id = 0,
}

pub fn Comparison.new(script: Script, step: Id) -> Comparison {
  var comparison = Comparison {
    endings: Rule.all.map(rule => Frozen.of(Script { ..copy script, rule }.played())),
  }

  comparison.go_to(step)
  comparison
}

pub fn Comparison.go_to(edit self, step: Id) {
  // Each column follows the step, as the panes would under its rule.
  claim identical(@endings, old @endings)
  claim every rule: Rule {
    if Scene.new(@endings[Int(rule)].rewound(step), rule) returns shown {
      @columns[Int(rule)].rule == rule and @columns[Int(rule)].members == shown.caught_up.members
    }
  }

  @columns = Rule.all.map(rule => Column.of(@endings[Int(rule)].rewound(step), rule))
  @rows = differences(@columns, step)
}

// Each column has the group that the panes foretell at that step when its rule is chosen.
pub proof fn columns_agree_with_the_panes(script: Script, step: Id, rule: Rule) {
  claim if Comparison.new(script, step) returns compared
      and Scene.new(Script { ..script, rule }.played().rewound(step), rule) returns shown {
    compared.columns[Int(rule)].members == shown.caught_up.members
  }
}

fn Column.of(world: World, rule: Rule) -> Column {
  group = world.caught_up(rule)
  Column {
    rule,
    members: group.members,
    findings: Findings.of(group, world.messages()),
    marks: world.outcomes.map(outcome => mark_of(outcome, group)),
  }
}

fn mark_of(outcome: Outcome, caught_up: Group) -> Mark {
  match outcome {
    :made(change) => {
      ruling = caught_up.ruling(change.id) else panic("no change waits once all have caught up")
      if ruling.stands() { :stands } else { :canceled }
    }
    :refused(_) => :refused
    :sent(message) if message.is_highlighted() => :stray
    :sent(_) | :delivered(_) => :unmarked
  }
}

fn differences(columns: [Column], last_step: Id) -> List<Row> {
  // There's a row for exactly the steps whose marks aren't all the same.
  claim every step in 0..=last_step {
    (any row in result { row.step == step }) == any a in columns {
      any b in columns { a.marks[step] != b.marks[step] }
    }
  }

  List
    .filled_by(last_step + 1, step => Row {
      step,
      marks: columns.map(column => column.marks[step]),
    })
    .filter(row => row.marks.any(mark => mark != row.marks[0]))
}

// The position of the picked row, or none if there are no rows. If the picked step has no row now,
// the next row stands in for it, or else the last.
pub fn Comparison.picked(self) -> Size? {
  if @rows.is_empty() { return none }
  @rows.find_where(row => row.step >= @picked_step) else (@rows.size - 1)
}

pub fn Comparison.move_pick(edit self, rows: Int) {
  if @picked() is some(at) {
    @picked_step = @rows[(at + rows).clamp(0, @rows.size - 1)].step
  }
}
