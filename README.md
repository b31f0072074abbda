# Who's Still in the Group

A full-screen terminal program that steps through invitations, promotions, removals and departures in
a group chat with no server. You script what each simulated phone does offline, and when the phones
exchange histories. Each phone's pane shows its members and what it has seen, in the order of arrival.

    ╭ 3 Cy ────────────╮    *     moderator
    │Cy* Dee           │    + ^ - invites, promotes, removes
    │has every change  │    ✓ ✗   stands, or was canceled by the rules
    │✓  3 Ann +Dee     │    ∥5    made unaware of #5, and #5 of it
    │✓  6 Ben -Ann ∥5  │    …     waiting for changes that it builds on
    │✗  7 Ben -Dee ∥5  │    !     a message to someone whose removal
    │✓  5 Ann -Ben ∥6,7│          the sender had missed
    ╰──────────────────╯

## Running it

    stet build
    tmp/main                           # opens group-script.txt, or else lists the examples
    tmp/main examples/1-standoff.txt   # opens that script, and saves to it

It's laid out for a UTF-8 terminal of 80 by 24 or more.

| Keys | What they do |
|-|-|
| Space, `b`, Home, End | Step forward, step back, or jump to either end of the script |
| ← → or `1`-`9`, ↑ ↓ | Pick a phone, and a change on it to explain. PgUp and PgDn scroll the explanation |
| `i` `r`, then a digit | That phone invites or removes someone |
| `m`, then a digit | That phone promotes a plain member, or invites someone who isn't in the group as moderator |
| `l`, `s` | That phone leaves, or sends a message |
| `e` then a digit, `a` | Exchange histories with one phone, or among all |
| `p`, then a digit | Pass on only the picked change, so that it can arrive out of order |
| `x`, `u` | Delete the current step, undo |
| `t`, `+` | Switch the rule ("both go", "senior stays", "removals stand"), add a phone |
| `c` | Compare the three rules side by side |
| `o`, `w`, `?`, `q` | Open an example or an empty script, save, help, quit |

A new step goes in after the one being shown, so you can go back and ask "what if they'd met here?"

## The resolution rules
Two changes *cross* if each was made unaware of the other. Only moderators invite, promote and remove.
A promotion makes a plain member a moderator, until they next leave or are removed.

1. A removal cancels the invitations, promotions and removals by its target that the remover hadn't
   seen. It doesn't cancel what they do once they're back, by an invitation that knew of it.
2. An invitation or a promotion is canceled if it crosses that person's removal or departure.
3. Canceling an invitation or a promotion cancels what was done with it, unless another allows that
   too. A promotion also rests on an invitation of the person promoted: one that its author knew of,
   that stands, and that no removal or departure had ended. A canceled removal cancels nothing, and a
   departure is never canceled.
4. Removals that would cancel each other are in a *standoff*. Under **both go** they all stand. Under
   **senior stays**, those aimed at whoever became a moderator first are canceled. For someone who
   was promoted, that dates from the promotion. Phones share no clock, so "first" means that the
   invitation or promotion built on the fewest changes. A tie goes by name.
5. The invitation or promotion that made someone a moderator is *in dispute* if it hangs on the
   standoff. The other moderators' removals are settled first, by rules 1 to 4, until it's decided. If
   every author's is in dispute, all the removals stand.
6. Under **removals stand**, no removal is ever canceled, even if its author had been removed or never
   joined, so there are no standoffs. Invitations and promotions are still canceled by rules 1 to 3.
   The explanation says when a removal stands although those rules would cancel it.

"Both go" and "senior stays" have a limit: someone who never joins can still tip a standoff. Say Ann
makes Cy a moderator and removes Ben, and she and Cy remove each other. Ben, who has seen none of that,
makes Dee a moderator. Under "both go", Ann and Cy both go so far. But if Dee removes Ann too, that puts
Cy's invitation in dispute, so Ann's removals prevail and only she stays.

"Removals stand" is free of that limit, since nothing that anyone does can undo a removal, other than
an invitation that knew of it. The cost is that a removed moderator who stays offline can remove
everyone, and so can an ally of theirs who never joins.

### Other limits
The first two examples begin with `Ann invites Ben as moderator` and `Everyone exchanges`, and all four
end with `Everyone exchanges`.

- **Under all three rules, people who never join can empty the group.** Play
  `Ann invites Cy as moderator`, `Ben invites Dee as moderator`, `Ann exchanges with Cy`,
  `Ben exchanges with Dee`, `Cy removes Ben` and `Dee removes Ann`. Every author's role is in dispute,
  so both removals stand. They cancel both invitations, and nobody is left.
- **Under "senior stays", a moderator whose invitation is in dispute can take out a more senior one.**
  Play `Ann invites Cy as moderator`, `Ben invites Cy`, `Ann exchanges with Cy`, `Ben removes Cy`,
  `Cy removes Ann` and `Ann removes Ben`. Cy's invitation is in dispute, so Ann's removal of Ben is
  settled first. That ends the standoff, so Cy's removal of Ann stands, and only Cy is left.
- **An unrelated change can decide who's senior.** Say every phone has Ann and Ben as moderators, and Cy
  and Dee as members. Under "senior stays", play `Ben promotes Cy`, `Ann promotes Dee`,
  `Everyone exchanges`, `Cy removes Dee` and `Dee removes Cy`. The promotions tie, so Cy stays. Put
  `Ben invites Eve` before them, and Cy's builds on one more change, so Dee stays instead.
- **A message isn't highlighted for a removal that its sender held as canceled,** even if that removal
  stands in the end. Say every phone has Ann, Ben and Cy as moderators, and Dee as a member. Under
  "both go", play `Ben removes Dee`, `Ann removes Ben`, `Cy removes Ann`, `Ann exchanges with Ben` and
  `Ann says "secret"`. Dee ends up out, but can read the message, which has no `!`.

## Comparing the rules
`c` opens a column for each rule, with the chosen one marked. Each plays the script under its own rule,
up to the step being shown, so a step may be refused in one column alone.

    ╭ ▶ both go ─────────────╮╭ senior stays ───────────╮╭ removals stand ─────────╮
    │Cy* Dee                 ││Ann* Cy* Dee             ││Cy*                      │
    │Still in: Dee (#7)      ││Still in: Ann (#6),      ││Pushed through: #5, #6,  │
    │Pushed through: #5, #6  ││Dee (#7)                 ││#7                       │
    ╰────────────────────────╯╰─────────────────────────╯╰─────────────────────────╯
    ╭ Where the rules differ ──────────────────────────────────────────────────────╮
    │                                         both go  senior stays  removals stand│
    │▶  #6 Ben removes Ann                       ✓           ✗              ✓      │
    │   #7 Ben removes Dee                       ✗           ✗              ✓      │
    ╰──────────────────────────────────────────────────────────────────────────────╯

A column gives the group once all have caught up, and then whichever of these findings apply:

- **No moderator**: there are members, but none is a moderator.
- **Still in**: each member with a canceled removal that none of their standing invitations knew of,
  with the numbers of those removals.
- **Pushed through**: each removal that stands although rules 1 to 3 would cancel it, given the other
  changes that stand.
- **Never joined**: each person who was invited but has no invitation that stands, with the numbers of
  any messages addressed to them. A promotion doesn't count as an invitation, here or for "Still in".

Below is a row for each step so far whose mark isn't the same under all three rules. A mark is ✓ or ✗
once all have caught up, ⊘ for a refused step, ! for a stray message, or else blank.

| Keys | What they do in the comparison |
|-|-|
| Space, `b`, Home, End, `t`, `w`, `?`, `q` | The same as usual. Keys that edit the steps do nothing |
| ↑ ↓, Enter | Pick a row, and close the comparison at that row's step |
| PgUp PgDn, ← → | Scroll the columns, and the picked row's words if they don't fit |
| `c`, Esc | Close it |

## Scripts
A script is a text file. Ann starts the group, and the others are Ben, Cy, Dee, Eve, Fay, Gus, Hal
and Ida. Numbers are optional, except on a step that a later one passes on. The rule is `both go`,
`senior stays` or `removals stand`.

    # The first comment is the title
    phones 3
    rule senior stays

    1. Ann invites Ben as moderator
    2. Ann invites Cy
    3. Ann passes #2 to Cy
       # A comment below a step is shown with it.
    Everyone exchanges
    Ann promotes Cy
    Ben removes Cy
    Ann says "Hello"
    Ann exchanges with Ben
    Cy leaves

A comment belongs to the step above it, even if it was meant as a heading for the next one. So `x`
deletes it with that step. It also deletes the steps that pass on what that step made, with their
comments. The bottom of the screen says how many of those steps and comment lines went, and `u` brings
them back. The comment above the first step belongs to the whole script.

## What's proved
The proofs are about what the phones work out, after any steps and under any rule. These are only
tested:

- that a script's steps are played in order, under the rule that it names;
- that "once all have caught up" takes in every change, on the main screen and in the comparison;
- what's drawn, including how the reason for canceling a change is worded, and why a step is refused;
- that the program always reaches an answer, without a panic or an endless loop.

Apart from those, the following is proved.

- **Order of arrival.** Under each of the three rules, two phones that hold the same changes work out
  the same members and cancel the same changes.
- **Waiting.** Each change records as known exactly the changes that had taken effect on its author's
  phone. It takes effect on a phone exactly when it and all of those have been made or delivered
  there. What an exchange or a pass delivers is only tested.
- **Which changes stand.** Unless a standoff or rule 6 decides it, a change stands exactly when rules
  1 to 3 say so, given the others that stand. A departure always stands. So does any change, if no
  removal or departure conflicts with it or with the invitations and promotions that it rests on.
- **Reasons.** Unless a change lost by seniority, the reason that a phone gives for canceling it is true
  there, and enough by rules 1 to 3. A removal or a departure is blamed only if it stands and would
  cancel the change by itself. A canceled invitation or promotion is blamed only if each other one that
  could have served was canceled too, or ended by a removal or a departure that it knew of. The same
  goes for what "removals stand" says of the ordinary rules. The proof assumes that the group is
  started only once, as it is in any script.
- **Removals stand.** Rule 6 upholds every removal when it's chosen, and nothing else. Someone whose
  removal a phone has applied is then a member there only if it has applied an invitation that knew of
  that removal.
- **Standoffs.** A standoff decides only removals, and only those that rules 1 to 3 can't decide. It
  never cancels a removal that those rules would uphold in the end, except by seniority under "senior
  stays". Removals by someone whose role is in dispute wait for those by the other moderators.
  **Who wins a standoff is only partly proved.** Seniority, whose role is in dispute, and the verdicts
  on a given set of removals are each worked out as rules 4 and 5 say. Finding those sets, settling
  them in the right order under the chosen rule, and recording the verdicts are only tested.
- **Members.** Someone is a member exactly if they have an invitation that stands, and that knew of
  each of their removals and departures that stands. A member is a moderator exactly if such an
  invitation, or such a promotion, made them one. The founding counts as Ann's invitation. So an
  invitation made unaware of a departure, or of a removal that stands, never brings that person back,
  and no promotion does. A removal that's made with such an invitation can still take out the remover,
  or tip a standoff against them (see above).
- **Promotions.** One that stands makes that person a moderator on the phone, unless a removal or a
  departure of theirs stands there that knew of it. None stands for someone who never joined.
- **Who may act.** A phone invites, promotes, removes, leaves or sends exactly when the group on it
  allows that. It promotes exactly when it shows its owner as a moderator and the other person as a
  plain member. Whether `m` invites or promotes is only tested.
- **Messages.** One is addressed to exactly the other members on the sender's phone. It's marked as
  stray exactly when a recipient's removal or departure had been made on some phone, and hadn't taken
  effect on the sender's.
- **Stepping back.** Rewinding the simulation gives each phone the changes that it had then. That the
  screen is the same again is only tested.
- **The comparison.** Each column has the same members as the line "Once all have caught up" has at
  that step, when that rule is chosen. Given a group and the messages, the four findings name exactly
  what's described above. A step has a row exactly if its marks differ, but the marks themselves are
  only tested. The comparison's keys leave the script alone, except that `t` switches its rule. That
  the editing keys are off while it's open is only tested.

## What's only tested
Random stories, some full of standoffs and some of promotions, are compared with a plain model of all
six rules. That covers each change's fate on each phone, the members, marks and crossings that the
panes draw, and the comparison's findings. The stories also check that:

- In any order of arrival, an invitation or a promotion that takes effect alters no other change's
  fate. But its arrival can release a removal or a departure that was waiting for it, and that one
  can. Say Ann has removed Dee, and holds Cy's removal of Ann, which waits for Cy's invitation. When
  that arrives, Ann is out. Unless removals stand, her removal of Dee is canceled, and Dee is back.
- 180 stories with no promotions give the same refusals, messages, fates and members as they did
  before there were any.
- It doesn't matter which of two crossed changes came first.
- Each column of the comparison, with its marks, agrees with the script played afresh under its rule.

Editing, the rest of the screen, and loading and saving are only tested too. That includes what `x`
reports, and that no member of the caught-up group and no reason for a failed save is cut off at
80 by 24. That each standoff settles at least one removal is checked as the program runs.

Playing a script takes time that grows with the cube of its length, or with the fourth power if it's
all one standoff. With many small standoffs, 1,000 steps take about a second, and 2,700 take 15. With
one large one, 500 steps take under a second, and 1,250 take 20. An edit plays the later steps again,
and an undo plays them all. Opening the comparison plays them all under each rule, and stepping in it
plays nothing again. On the scripts of 300 steps that were timed, opening the comparison took
up to 100 ms, and no other key more than 50.
