# Reviews

## 2027-01-08, after promotions were added
I tried the built program at 80 by 24: promotions that cross each other, a removal or a canceled
invitation; nine phones; odd text, pasting, and a file that's cut short, doubled, linked or replaced
while open; and deleting, undoing and opening over unsaved steps. 32,000 random keys, half of them with
resizing, gave no panic. On 7,500 fresh stories of promotions, every fate matched the plain model. At
300 steps, no key took over 60 ms. I found no wrong members or marks, and no lost data.

### Bugs, worst first
**1. The explanation blames a canceled promotion or invitation that made no difference.**

    1. Ann invites Ben as moderator
    2. Ann invites Cy
    3. Ann invites Dee
    4. Everyone exchanges
    5. Ann removes Ben
    6. Ann promotes Cy
    7. Ben promotes Cy
    8. Everyone exchanges
    9. Ann removes Cy
    10. Cy removes Dee
    11. Everyone exchanges

- Press End. The explanation of #10 should say that Ann removed Cy in #9, without having seen this.
  Cy was a moderator by #6, which stands, so by README's rule 3, losing #7 cancels nothing. At step 10,
  Cy's pane already has #7 as ✗, and #10 as ✓.
- The program says "Canceled: #7, which made Cy a moderator, was canceled." It gives #9 only as a
  crossing. NOTES.md lets it show any one of several reasons, but this isn't one: delete #9 and #10
  stands, and delete #7 and it's still canceled.
- It blames #7 under all three rules, and also if #10 is `Cy promotes Dee`. The same happens with two
  crossed invitations as moderator in place of the promotions.

**2. "The senior moderator stays" names someone who didn't stay.**

    phones 3
    rule senior stays
    1. Ann invites Ben as moderator
    2. Everyone exchanges
    3. Ben removes Ann
    4. Ann invites Cy as moderator
    5. Ann exchanges with Cy
    6. Ann removes Ben
    7. Cy removes Ann
    8. Everyone exchanges

- Press End, and pick #3. The marks follow README's rules: Ann outranks Ben, and then Cy's #7, from the
  same standoff, takes her out. The explanation should say that #3 lost to Ann's seniority, and
  shouldn't say that she stays.
- It says "Canceled: in a standoff the senior moderator stays, and that's Ann", while every pane shows
  `Ben* Cy*` and hers is titled "Ann (not in)".

**3. At 80 columns, "Once all have caught up" drops a member when there's a stray message.** This is
minor, since the line ends in an ellipsis and `c` shows the whole group.

- With `phones 9`, have Ann invite the other eight as moderators. Then play `Everyone exchanges`,
  `Ann removes Ben` and `Cy says "hi"`. The line should list all eight who remain, since README.md says
  that the program is laid out for 80 by 24.
- It shows `Ann* Cy* Dee* Eve* Fay* Gus* Hal*…  ! 1 stray message`, with no Ida.

### For the owner to decide
NOTES.md gives both of these, so they aren't counted as bugs.

- **A promotion can fail although both people are in good standing.** Ann, Ben and Cy are moderators.
  Play `Ann removes Ben`, `Ann invites Dee`, `Ben invites Dee`, `Ben exchanges with Cy`,
  `Cy promotes Dee` and `Everyone exchanges`. Cy is still a moderator and Dee is in by Ann's invitation,
  but the promotion is ✗, as Cy knew only of Ben's. The ticket says that it lasts until Dee leaves or is
  removed. This is the first open question in NOTES.md.
- **An unrelated invitation can decide who's senior.** After the ticket's four opening steps, under
  "senior stays", play `Ben promotes Cy`, `Ann promotes Dee`, `Everyone exchanges`, `Cy removes Dee`,
  `Dee removes Cy` and `Everyone exchanges`. Cy stays. Put `Ben invites Eve` before them, and Dee stays
  instead, though Cy was promoted at an earlier step. Phones share no clock, so seniority counts the
  changes that a promotion built on. The help says only "whoever became a moderator first".

## 2027-01-08, a second look at the same code
**I found no new bug.** The code hasn't changed, so the three above are still open.

I drove the built program in a terminal, and checked its screen against a throwaway model in Python.
That follows model.tests in settling standoffs, so it's no second opinion on those rules.

- **Editing in mid-script.** After each of 6,000 random inserts, passes, deletions, undos, moves,
  switches of rule and added phones, the saved file and every pane's members and marks were right.
- **The comparison.** On 300 stories, at three steps each, every column, finding and row was right.
  I also scrolled long columns at 80 by 24, and opened the help over them.
- **The terminal.** Typing ahead into a message, Tab while writing one, Ctrl-Z and `fg`, other
  terminals' codes for Home and End, no terminal, and escape codes in a script did no harm.
- **Files.** I tried a folder, a missing folder, a pipe, a dangling link, a hard link, and text that
  isn't UTF-8. A file whose lines end in a bare carriage return is read as one line.
- **Speed.** In the slowest script I found, two camps keep removing and inviting each other back
  before they meet. At 300 steps, `t` took 0.25 s, opening the comparison 0.4 s, and a step in it
  0.05 s. At 500 steps, those took 1.6, 2.7 and 0.16 s. That's slower than README.md's figures.
- **Harm that the rules allow.** I searched 28,000 stories in the model, and played the cases below
  in the program.

### For the owner to decide
These follow README.md and NOTES.md, so they aren't counted as bugs.

- **Two people who never join can empty the group, under all three rules.** Play
  `Ann invites Ben as moderator`, `Everyone exchanges`, `Ann invites Cy as moderator`,
  `Ben invites Dee as moderator`, `Ann exchanges with Cy`, `Ben exchanges with Dee`, `Cy removes Ben`,
  `Dee removes Ann` and `Everyone exchanges`. Every column shows "nobody" and "Never joined: Cy, Dee".
  That's the last sentence of rule 5, which the help leaves out. README.md names such a cost only for
  "removals stand", and says of the other two that such a person can "tip a standoff".
- **Under "senior stays", having a disputed invitation can beat seniority.** Play
  `Ann invites Ben as moderator`, `Everyone exchanges`, `Ann invites Cy as moderator`, `Ben invites Cy`,
  `Ann exchanges with Cy`, `Ben removes Cy`, `Cy removes Ann`, `Ann removes Ben` and
  `Everyone exchanges`. Only Cy is left. Put `Ann exchanges with Ben` in place of `Ben invites Cy`, so
  that Cy's invitation isn't in dispute, and the same three removals leave `Ann* Cy*`.
- **A message can reach someone who was removed earlier, with no highlight.** Ann, Ben and Cy are
  moderators and Dee is a member, on every phone. Under "both go", play `Ben removes Dee`,
  `Ann removes Ben`, `Cy removes Ann`, `Ann exchanges with Ben`, `Ann says "secret"` and
  `Everyone exchanges`. Dee's removal stands, and her pane, titled "Dee (not in)", shows the text.
  Ann had that removal, but as canceled, so the message isn't stray, and the comparison doesn't
  mention it either.
- **`x` deletes comments without saying so, even the heading of the next step.** Write
  `# Part two` on the line above step 5, go to step 4, and press `x` and `w`. The comment is gone from
  the file, since it belongs to the step above it. `u` brings it back until the program is closed.
