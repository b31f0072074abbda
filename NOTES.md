# Notes

## Open questions about the spec
None.

## Rules that must always hold
1. Under all three rules, phones that hold the same changes show the same members, whatever order
   those arrived in.
2. A change waits until those it builds on have arrived, and no longer.
3. Nobody is in the group without an invitation, and an invitation made without knowledge of a removal
   or a departure never undoes it. Under "removals stand", once a phone has applied someone's removal,
   only an invitation that knew of it can put them back there.
4. A change's fate on a phone alters only when a removal or a departure takes effect there, on arrival
   or after waiting.
5. Only seniority can cancel a removal by a moderator in good standing.
6. Only someone who's a moderator on their own phone can promote.
7. The reason shown for a canceled change is, by the rules, enough to cancel it on that phone.
8. A message is highlighted exactly when it's addressed to someone whose removal or departure comes
   earlier in the script, and hadn't reached the sender or was still waiting there.
9. Stepping back shows exactly what was shown before, and a saved script plays the same way again.
10. Each column of the comparison agrees exactly with what the program shows at that step when that
    rule is chosen. Looking at the comparison never changes the script.
11. At 80 by 24, no member of the caught-up group, and no reason for a failed save, is cut off.

## Other rules that a user would notice
### Phones and messages
- All phones know from the start that Ann founded the group. They learn anything else only by an
  exchange or a pass, even their own invitation. Any two may exchange histories, members or not, and
  they hand over waiting changes too.
- Crossed invitations with different roles make a moderator.
- Someone who comes back to the group starts afresh in seniority.
- A phone carries a message sealed if it isn't the sender's or a recipient's. A message never waits and
  is never canceled, and no change waits for one.
- A message stays highlighted if the removal is canceled or the person is invited back, and the
  explanation says so.

### Panes and explanations
- A pane shows a promotion as `Ann ^Cy`, at any width.
- Stepping to a step that did nothing picks the phone that took it, or Ann's if they all did.
- Where "Once all have caught up" wouldn't fit, "! 1 stray message" becomes "! 1 stray", or "! 1".
- A change that's canceled for several reasons, such as several canceled invitations or promotions,
  shows only one. That can switch as other changes arrive.
- A removal that loses by seniority says who was senior, but not that they stay, since another removal
  may still take them out.
- A removal that prevails in a standoff says that the other side's "invitation or promotion" was in
  dispute, or just "invitation" on a phone that has applied no promotion.
- The explanation says that a removal stands "only because of" the rule "removals stand" exactly when
  the comparison lists it as pushed through, even if "both go" would let it stand too.

### Keys and editing
- Enter, Backspace and Delete do the same as Space, `b` and `x`. After "removals stand", `t` goes round
  again.
- A step that its phone refuses isn't added. One that becomes refused, after an edit or a switch of
  rule, stays in the script, is marked ⊘ and does nothing.
- If an edit leaves more steps refused than before, the notice counts all that are now refused. What
  `x` reports is worded more briefly where it wouldn't fit.

### Files and quitting
- A script may be of any length. A file with a mistake is reported by line, with exit code 1, and is
  left alone.
- Saving renumbers the steps and keeps the comments. It asks before it replaces a file that was
  edited elsewhere, or that holds another script than the one that's open.
- Where a notice or a question about saving wouldn't fit, the start of its path is replaced by `…`.
- `q` and `o` ask if there are unsaved steps. A switched rule or an added phone doesn't count. Ctrl-C
  quits without asking, and exits with 130.

### The comparison
- Backspace steps back in it as usual. `o`, `u` and `+` do nothing.
- It opens with its first row picked. While the picked step has no row, the next row is picked in its
  place, or else the last. With no rows, it says that the rules agree so far, and Enter only closes it.
- It keeps up with the keys at 300 steps, and does no work while it's closed. At 80 by 24, whatever
  doesn't fit can be scrolled to.
