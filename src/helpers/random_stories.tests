// Random scripts, of three kinds. stories.tests has digests of how some of them play, so a seed has
// to go on giving the same script.
import random
import ../change { Person }
import ../group { Group }
import ../script { Entry, Script }
import ../standoff { Rule }
import ../step { Step }
import ../world { World }

pub const story_phones = 6

// A script with no refused steps. It starts with four moderators, and they seldom exchange
// histories, so that their changes cross.
pub fn random_story(seed: u64, rule: Rule) -> List<Step> {
  var rng = random.new(seed), world = World.new(story_phones)
  var steps: List<Step> = [Person.ben, :cy, :dee].map(whom => Step.invite(:ann, whom, :moderator))
  steps.push(:exchange_all)
  for step in steps { world.play(step, rule) }

  for _ in 0..rng.below(120) {
    step = random_step(edit rng, world)
    world.play(step, rule)
    if world.outcomes.last() is some(:refused(_)) {
      world = world.rewound(steps.size)
    } else {
      steps.push(step)
    }
  }

  steps
}

fn random_step(edit rng: random.Rng, world: World) -> Step {
  (by, other) = (Person.all[rng.below(story_phones)], Person.all[rng.below(story_phones)])
  match rng.below(20) {
    0..=5 => :invite(by, other, :moderator)
    6 => :invite(by, other, :member)
    7..=11 => :remove(by, other)
    12 => if rng.below(3) == 0 { :leave(by) } else { :say(by, "see #2, \"soon\"") }
    13..=14 => :exchange(by, other)
    15 => :say(by, "hi")
    else => :pass(by, world.arrivals_on(by).last() else 0, other)
  }
}

// A script in which moderators recruit allies and remove each other offline, so that standoffs are
// common and tangled. Some of its steps are refused.
pub fn random_feud(seed: u64, rule: Rule) -> List<Step> {
  var rng = random.new(seed), world = World.new(story_phones), steps = List<Step>()
  for turn in 0..8 + rng.below(30) {
    for step in feud_turn(edit rng, world, rule, is_peaceful: turn < 3) {
      world.play(step, rule)
      steps.push(step)
    }
  }

  steps
}

// The first of them who's a moderator on their own phone.
fn first_moderator(people: [Person], world: World, rule: Rule) -> Person? {
  people.first_where(person => Group.on(world.phone(person), rule).role_of(person) == :moderator)
}

fn feud_turn(edit rng: random.Rng, world: World, rule: Rule, is_peaceful: Bool) -> List<Step> {
  var people = world.people()
  rng.shuffle(edit people)
  by = first_moderator(people, world, rule) else return []

  seen = Group.on(world.phone(by), rule)
  insiders = people.filter(person => person != by and seen.role_of(person) is not none)
  outsiders = people.filter(person => seen.role_of(person) is none)
  (rival, ally) = (rng.choice(insiders) else by, rng.choice(outsiders) else by)
  recruit: List<Step> = [:invite(by, ally, :moderator), :exchange(by, ally)]
  if is_peaceful { return recruit }

  match rng.below(24) {
    0..=7 => recruit
    8..=18 => [:remove(by, rival)]
    19 => [:leave(rival)]
    20..=21 => [:pass(by, rng.below(world.outcomes.size), rival)]
    22 => [:exchange(by, rival)]
    else => [:exchange_all]
  }
}

// A feud in which people join as plain members, and are promoted by whoever has heard of them.
pub fn random_promotions(seed: u64, rule: Rule) -> List<Step> {
  var rng = random.new(seed), world = World.new(story_phones)
  var steps: List<Step> = [
    :invite(:ann, :ben, :moderator),
    :invite(:ann, :cy, :member),
    :invite(:ann, :dee, :member),
    :promote(:ann, :cy),
    :exchange_all,
  ]
  for step in steps { world.play(step, rule) }

  for _ in 0..8 + rng.below(30) {
    turn = if rng.below(2) == 0 {
      promotion_turn(edit rng, world, rule)
    } else {
      feud_turn(edit rng, world, rule, is_peaceful: false)
    }

    for step in turn {
      world.play(step, rule)
      steps.push(step)
    }
  }

  steps
}

fn promotion_turn(edit rng: random.Rng, world: World, rule: Rule) -> List<Step> {
  var people = world.people()
  rng.shuffle(edit people)
  by = first_moderator(people, world, rule) else return []
  seen = Group.on(world.phone(by), rule)
  other = people[rng.below(story_phones)]
  if people.first_where(person => seen.role_of(person) == :member) is some(member)
      and rng.below(4) > 0 {
    return [:promote(by, member), :exchange(by, member)]
  }

  if people.first_where(person => seen.role_of(person) is none) is some(guest) {
    return [:invite(by, guest, :member), :exchange(by, other)]
  }

  [:promote(people[0], other), :say(by, "hi")]
}

// A test that calls this runs on all three kinds of story.
pub fn random_steps(seed: u64, rule: Rule) -> List<Step> {
  match each(0..3) {
    0 => random_story(seed, rule)
    1 => random_feud(seed, rule)
    else => random_promotions(seed, rule)
  }
}

pub fn random_script(seed: u64, rule: Rule) -> Script {
  steps = random_steps(seed, rule)
  Script { phones: story_phones, rule, entries: steps.map(step => Entry { step }) }
}

pub fn played(steps: [Step], rule: Rule) -> World {
  var world = World.new(story_phones)
  for step in steps { world.play(step, rule) }
  world
}
