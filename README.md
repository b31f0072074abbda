# Who's Still in the Group

A group chat with no server has nobody to say what happened first. If two moderators remove each other
while they're offline, every phone still has to reach the same answer about who's in the group.

This full-screen terminal program is for the people who build such a messenger, and have to choose its
rules or explain them to others. You script the invitations, promotions, removals and departures on
several simulated phones, and choose when the phones exchange histories. The program shows what each
phone makes of them, step by step, and compares three rules for settling the conflicts.

## A first run
You need Stet, and a UTF-8 terminal of 80 by 24 or more. In the project's folder, run:

    stet build
    tmp/main examples/1-standoff.txt

**Press Space six times.** Ann sets up a group of four, and then she and Ben remove each other offline.
Each phone has a pane, with its members at the top. Below them are the changes that it has seen, in the
order of arrival. Ann and Ben each think that they've won:

    ╭ 1 Ann ───────────╮╭ ▶ 2 Ben ─────────╮╭ 3 Cy ────────────╮╭ 4 Dee ───────────╮
    │Ann* Cy* Dee      ││Ben* Cy* Dee      ││Ann* Ben* Cy* Dee ││Ann* Ben* Cy* Dee │
    │1 unseen          ││1 unseen          ││2 unseen          ││2 unseen          │
    │✓ 0 Ann starts    ││✓ 0 Ann starts    ││✓ 0 Ann starts    ││✓ 0 Ann starts    │
    │✓ 1 Ann +Ben*     ││✓ 1 Ann +Ben*     ││✓ 1 Ann +Ben*     ││✓ 1 Ann +Ben*     │
    │✓ 2 Ann +Cy*      ││✓ 2 Ann +Cy*      ││✓ 2 Ann +Cy*      ││✓ 2 Ann +Cy*      │
    │✓ 3 Ann +Dee      ││✓ 3 Ann +Dee      ││✓ 3 Ann +Dee      ││✓ 3 Ann +Dee      │
    │✓ 5 Ann -Ben      ││✓ 6 Ben -Ann      ││                  ││                  │
    ╰──────────────────╯╰──────────────────╯╰──────────────────╯╰──────────────────╯

**Press End.** Ben has removed Dee too, and then everyone has exchanged histories. The changes arrived
in different orders, but all four phones agree that Cy and Dee are left:

    ╭ 1 Ann (not in) ──╮╭ 2 Ben (not in) ──╮╭ 3 Cy ────────────╮╭ ▶ 4 Dee ─────────╮
    │Cy* Dee           ││Cy* Dee           ││Cy* Dee           ││Cy* Dee           │
    │has every change  ││has every change  ││has every change  ││has every change  │
    │✓  0 Ann starts   ││✓  0 Ann starts   ││✓  0 Ann starts   ││✓  0 Ann starts   │
    │✓  1 Ann +Ben*    ││✓  1 Ann +Ben*    ││✓  1 Ann +Ben*    ││✓  1 Ann +Ben*    │
    │✓  2 Ann +Cy*     ││✓  2 Ann +Cy*     ││✓  2 Ann +Cy*     ││✓  2 Ann +Cy*     │
    │✓  3 Ann +Dee     ││✓  3 Ann +Dee     ││✓  3 Ann +Dee     ││✓  3 Ann +Dee     │
    │✓  5 Ann -Ben ∥6,7││✓  6 Ben -Ann ∥5  ││✓  6 Ben -Ann ∥5  ││✓  5 Ann -Ben ∥6,7│
    │✓  6 Ben -Ann ∥5  ││✗  7 Ben -Dee ∥5  ││✗  7 Ben -Dee ∥5  ││✓  6 Ben -Ann ∥5  │
    │✗  7 Ben -Dee ∥5  ││✓  5 Ann -Ben ∥6,7││✓  5 Ann -Ben ∥6,7││✗  7 Ben -Dee ∥5  │
    ╰──────────────────╯╰──────────────────╯╰──────────────────╯╰──────────────────╯

The pane at the bottom right explains #7: "Ben removes Dee. Canceled: Ann removed Ben in #5, without
having seen this."

**Press `c`** to compare the rules. So far the rule has been "both go". Under "senior stays" Ann would
still be in, and under "removals stand" only Cy would be left:

    ╭ ▶ both go ─────────────╮╭ senior stays ───────────╮╭ removals stand ─────────╮
    │Cy* Dee                 ││Ann* Cy* Dee             ││Cy*                      │
    │Still in: Dee (#7)      ││Still in: Ann (#6),      ││Pushed through: #5, #6,  │
    │Pushed through: #5, #6  ││Dee (#7)                 ││#7                       │
    ╰────────────────────────╯╰─────────────────────────╯╰─────────────────────────╯
    ╭ Where the rules differ ──────────────────────────────────────────────────────╮
    │                                         both go  senior stays  removals stand│
    │▶  #6 Ben removes Ann                       ✓           ✗              ✓      │
    │   #7 Ben removes Dee                       ✗           ✗              ✓      │
    ╰──────────────────────────────────────────────────────────────────────────────╯

**Press `q`** to quit. To write a story of your own, run `tmp/main my-story.txt`. If that file doesn't
exist yet, the program offers its six examples and an empty script, and `w` saves to the file. If you
name no file, it uses group-script.txt.

## Signs and keys
| Sign | What it means |
|-|-|
| `*` | This person is a moderator |
| `+` `^` `-` | The first person invites, promotes or removes the second |
| ✓ ✗ | The change stands, or the rules canceled it |
| ∥5 | The change was made unaware of #5, and #5 of it |
| … | The change is waiting for others that it builds on |
| ! | The message is *stray*: it went to someone whose removal or departure the sender had missed |
| ⊘ | The phone refuses this step of the script |

| Keys | What they do |
|-|-|
| Space, `b`, Home, End | Step forward, step back, or jump to either end of the script |
| ← → or `1`-`9`, ↑ ↓ | Pick a phone, and a change on it to explain. PgUp and PgDn scroll the explanation |
| `i` `r`, then a digit | That phone invites or removes someone |
| `m`, then a digit | That phone promotes a plain member, or invites someone who isn't in the group as moderator |
| `l`, `s` | That phone leaves, or sends a message |
| `e` then a digit, `a` | Exchange histories with one phone, or among all |
| `p`, then a digit | Pass on only the picked change, so that it can arrive out of order |
| `x`, `u` | Delete the current step, undo |
| `t`, `+` | Switch the rule ("both go", "senior stays", "removals stand"), add a phone |
| `c` | Compare the three rules side by side |
| `o`, `w`, `?`, `q` | Open an example or an empty script, save, help, quit |

A new step goes in after the one being shown, so you can go back and ask "what if they'd met here?"

## The resolution rules
Two changes *cross* if each was made unaware of the other. Only moderators invite, promote and remove.
A promotion makes a plain member a moderator, until they next leave or are removed.

1. A removal cancels the invitations, promotions and removals by its target that the remover hadn't
   seen. It doesn't cancel what they do once they're back, by an invitation that knew of it.
2. An invitation or a promotion is canceled if it crosses that person's removal or departure.
3. Canceling an invitation or a promotion cancels what was done with it, unless another allows that
   too. A promotion also rests on an invitation of the person promoted: one that its author knew of,
   that stands, and that no removal or departure had ended. A canceled removal cancels nothing, and a
   departure is never canceled.
4. Removals that would cancel each other are in a *standoff*. Under **both go** they all stand. Under
   **senior stays**, those aimed at whoever became a moderator first are canceled. For someone who
   was promoted, that dates from the promotion. Phones share no clock, so "first" means that the
   invitation or promotion built on the fewest changes. A tie goes by name.
5. The invitation or promotion that made someone a moderator is *in dispute* if it hangs on the
   standoff. The other moderators' removals are settled first, by rules 1 to 4, until it's decided. If
   every author's is in dispute, all the removals stand.
6. Under **removals stand**, no removal is ever canceled, even if its author had been removed or never
   joined, so there are no standoffs. Invitations and promotions are still canceled by rules 1 to 3.
   The explanation says when a removal stands although those rules would cancel it.

"Both go" and "senior stays" have a limit: someone who never joins can still tip a standoff. Say Ann
makes Cy a moderator and removes Ben, and she and Cy remove each other. Ben, who has seen none of that,
makes Dee a moderator. Under "both go", Ann and Cy both go so far. But if Dee removes Ann too, that puts
Cy's invitation in dispute, so Ann's removals prevail and only she stays.

"Removals stand" is free of that limit, since nothing that anyone does can undo a removal, other than
an invitation that knew of it. The cost is that a removed moderator who stays offline can remove
everyone, and so can an ally of theirs who never joins.

### Other limits
The first two examples begin with `Ann invites Ben as moderator` and `Everyone exchanges`, and all four
end with `Everyone exchanges`.

- **Under all three rules, people who never join can empty the group.** Play
  `Ann invites Cy as moderator`, `Ben invites Dee as moderator`, `Ann exchanges with Cy`,
  `Ben exchanges with Dee`, `Cy removes Ben` and `Dee removes Ann`. Every author's role is in dispute,
  so both removals stand. They cancel both invitations, and nobody is left.
- **Under "senior stays", a moderator whose invitation is in dispute can take out a more senior one.**
  Play `Ann invites Cy as moderator`, `Ben invites Cy`, `Ann exchanges with Cy`, `Ben removes Cy`,
  `Cy removes Ann` and `Ann removes Ben`. Cy's invitation is in dispute, so Ann's removal of Ben is
  settled first. That ends the standoff, so Cy's removal of Ann stands, and only Cy is left.
- **An unrelated change can decide who's senior.** Say every phone has Ann and Ben as moderators, and Cy
  and Dee as members. Under "senior stays", play `Ben promotes Cy`, `Ann promotes Dee`,
  `Everyone exchanges`, `Cy removes Dee` and `Dee removes Cy`. The promotions tie, so Cy stays. Put
  `Ben invites Eve` before them, and Cy's builds on one more change, so Dee stays instead.
- **A message isn't highlighted for a removal that its sender held as canceled,** even if that removal
  stands in the end. Say every phone has Ann, Ben and Cy as moderators, and Dee as a member. Under
  "both go", play `Ben removes Dee`, `Ann removes Ben`, `Cy removes Ann`, `Ann exchanges with Ben` and
  `Ann says "secret"`. Dee ends up out, but can read the message, which has no `!`.

## Comparing the rules
`c` opens a column for each rule, with the chosen one marked. Each plays the script under its own rule,
up to the step being shown, so a step may be refused in one column alone.

A column gives the group once all have caught up, and then whichever of these findings apply:

- **No moderator**: there are members, but none is a moderator.
- **Still in**: each member with a canceled removal that none of their standing invitations knew of,
  with the numbers of those removals.
- **Pushed through**: each removal that stands although rules 1 to 3 would cancel it, given the other
  changes that stand.
- **Never joined**: each person who was invited but has no invitation that stands, with the numbers of
  any messages addressed to them. Here and for "Still in", the founding counts as Ann's invitation, and
  a promotion doesn't count as one.

Below is a row for each step so far whose mark isn't the same under all three rules. A mark is ✓ or ✗
once all have caught up, ⊘ for a refused step, ! for a stray message, or else blank.

| Keys | What they do in the comparison |
|-|-|
| Space, `b`, Home, End, `t`, `w`, `?`, `q` | The same as usual. Keys that edit the steps do nothing |
| ↑ ↓, Enter | Pick a row, and close the comparison at that row's step |
| PgUp PgDn, ← → | Scroll the columns, and the picked row's words if they don't fit |
| `c`, Esc | Close it |

## Scripts
A script is a text file. It has 2 to 9 phones, or 4 if it doesn't say. Ann starts the group, and the
others are Ben, Cy, Dee, Eve, Fay, Gus, Hal and Ida. The rule is `both go`, unless the script names
`senior stays` or `removals stand`. Numbers are optional, except on a step that a later one passes on.

    # The first comment is the title
    phones 3
    rule senior stays

    1. Ann invites Ben as moderator
    2. Ann invites Cy
    3. Ann passes #2 to Cy
       # A comment below a step is shown with it.
    Everyone exchanges
    Ann promotes Cy
    Ben removes Cy
    Ann says "Hello"
    Ann exchanges with Ben
    Cy leaves

A comment belongs to the step above it, even if it was meant as a heading for the next one. So `x`
deletes it with that step. It also deletes the steps that pass on what that step made, with their
comments. The bottom of the screen says how many of those steps and comment lines went, and `u` brings
them back. The comment above the first step belongs to the whole script.

## Speed
The program is built for scripts of a few hundred steps. At 300 steps, a key usually takes no more than
0.1 s. The slowest script that's been found has two camps that keep removing each other and inviting
each other back before they meet:

| Steps | Switching the rule | Opening the comparison | A step in the comparison |
|-|-|-|-|
| 300 | 0.25 s | 0.4 s | 0.05 s |
| 500 | 1.6 s | 2.7 s | 0.16 s |

Playing a script takes time that grows with the cube of its length, or with the fourth power if it's
all one standoff. With many small standoffs, 1,000 steps take about a second, and 2,700 take 15 s. With
one large one, 1,250 steps can take 20 s or more. An edit plays the later steps again, and an undo plays
them all. Opening the comparison plays them all under each rule, and stepping in it plays nothing again.

## What's proved
`stet prove` checks the statements below for any steps, and under each of the three rules. They're about
the answers that the program works out, and not about how it draws them. The rules' numbers are those
under "The resolution rules".

- **Order of arrival.** Two phones that hold the same changes work out the same members and cancel the
  same changes.
- **Waiting.** A new change builds on exactly the changes that had taken effect on its author's phone.
  It takes effect on a phone exactly when it and all of those have been made or delivered there.
- **Members.** Someone is a member exactly if they have an invitation that stands, and that knew of
  each of their removals and departures that stands. A member is a moderator exactly if such an
  invitation, or such a promotion, made them one. The founding counts as Ann's invitation. So an
  invitation made unaware of a departure, or of a removal that stands, never brings that person back,
  and no promotion does. A removal that's made with such an invitation can still take out the remover,
  or tip a standoff against them (see above).
- **Promotions.** A promotion that stands on a phone makes that person a moderator there, unless they've
  gone since, by a removal or a departure that stands and knew of it. No promotion stands for someone
  who never joined.
- **Which changes stand.** A departure always stands. So does any change, if no removal or departure
  conflicts with it or with the invitations and promotions that it rests on. A change stands exactly
  when rules 1 to 3 say so, given the others that stand, unless it's a removal that's decided by a
  standoff or by "removals stand".
- **Removals stand.** When "removals stand" is chosen, no removal is ever canceled. Once someone's
  removal has taken effect on a phone, they're a member there only if an invitation that knew of it has
  taken effect too. That rule protects only removals, and has no effect unless it's chosen.
- **Standoffs.** A standoff decides only removals, and only those that rules 1 to 3 can't decide. It
  never cancels a removal that those rules would uphold in the end, except by seniority under "senior
  stays". Removals by someone whose role is in dispute wait for those by the other moderators. Each
  author's seniority, whether their role is in dispute, and the verdicts on a given set of removals are
  worked out as rules 4 and 5 say. That's only part of deciding who wins, as the next section says.
- **Reasons.** Unless a change lost by seniority, the reason that a phone finds for canceling it is true
  there, and is enough to cancel it by rules 1 to 3. A removal or a departure is blamed only if it
  stands and would cancel the change by itself. A canceled invitation or promotion is blamed only if
  each other one that could have served was canceled too, or ended by a removal or a departure that the
  blamed one knew of. The same holds when a phone says why a removal would have been canceled, but for
  "removals stand". The proof assumes that the group is started only once, as it is in any script.
- **Who may act.** A phone goes by the group that it shows. Its owner can leave or send a message
  exactly when they're a member there. They can invite someone who isn't in the group, promote a plain
  member or remove another member exactly when they're a moderator there.
- **Messages.** A message is addressed to exactly the other members on the sender's phone. It counts as
  stray exactly when a recipient's removal or departure had been made on some phone, and hadn't taken
  effect on the sender's.
- **Stepping back.** Rewinding the simulation gives each phone the changes that it had then.
- **The comparison.** Each column has the same members as the line "Once all have caught up" has at
  that step, when that rule is chosen. Given a group and the messages, the four findings name exactly
  what's described above. Given each step's marks, a step has a row exactly if they differ. The
  comparison's own keys leave the script alone, except that `t` switches its rule.

## What's only tested
Everything else is only tested, by `stet test --scripts`. The tests use written examples and random
stories, some full of standoffs and some of promotions. They compare the stories with a plain model of
rules 1 to 6, which shares no logic with the program.

- **Playing a script.** The steps are played in order, under the rule that the script names. An exchange
  or a pass delivers just what it should, and "once all have caught up" takes in every change.
- **Who wins a standoff.** The program finds the sets of removals that are in a standoff, settles them
  in the right order under the chosen rule, and records the verdicts. Every change meets the same fate
  as in the model.
- **Crossed changes.** It doesn't matter which of two crossed changes was made first.
- **Late invitations.** In any order of arrival, an invitation or a promotion that takes effect alters
  no other change's fate. But its arrival can release a removal or a departure that was waiting for it,
  and that one can. Say Ann has removed Dee, and holds Cy's removal of Ann, which waits for Cy's
  invitation. When that arrives, Ann is out. Unless removals stand, her removal of Dee is canceled, and
  Dee is back.
- **The screen.** The panes draw the right members, signs and crossings, and stepping back shows the
  same screen again. The explanations say why a change was canceled or a step was refused. At 80 by 24,
  no member of the caught-up group and no reason for a failed save is cut off.
- **The comparison.** Each column's marks and findings agree with the script played afresh under its
  rule. The editing keys are off while the comparison is open.
- **Editing and files.** The keys edit, load and save a script as described above. That includes whether
  `m` invites or promotes, and what `x` reports.
- **The same answers as before.** A record of 180 stories fixes their refusals, messages, fates and
  members. A record of 279 fixes which reason each canceled change shows.
- **Reaching an answer.** The program finishes its work without a crash or an endless loop. It also
  checks as it runs that each standoff settles at least one removal.
