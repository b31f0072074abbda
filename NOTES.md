# Notes

## Open questions about the spec
None.

## Rules that must always hold
1. Under all three rules, phones that hold the same changes show the same members, whatever order
   those arrived in.
2. A change waits until those it builds on have arrived, and no longer.
3. An invitation made without knowledge of a removal never undoes that removal. A change's fate on a
   phone alters only when a removal or a departure takes effect there, on arrival or after waiting.
   Only seniority can cancel a removal by a moderator in good standing.
4. Nobody is in the group without an invitation, and nobody who left is pulled back in by an
   invitation that was made unaware of their leaving.
5. A message is highlighted exactly when it's addressed to someone whose removal or departure hadn't
   reached the sender, or was still waiting there.
6. Stepping back shows exactly what was shown before, and a saved script plays the same way again.
7. Under "removals stand", once a phone has applied someone's removal, only an invitation that knew of
   it can put them back there.
8. Each column of the comparison agrees exactly with what the program shows at that step when that
   rule is chosen. Looking at the comparison never changes the script.
9. Only someone who's a moderator on their own phone can promote.
10. A script with no promotions plays exactly as it did before there were any.
11. The reason shown for a canceled change is, by the rules, enough to cancel it on that phone.
12. At 80 by 24, no member of the caught-up group, and no reason for a failed save, is cut off.

## Other rules that a user would notice
- The rule is "both go" unless the script names another. After "removals stand", `t` goes round again.
- Unless removals stand, a removal is canceled if its author turns out to have been removed too, never
  to have joined, or to be outranked, and its target is then still in the group. So is one made
  with a canceled promotion. That can come to light as an invitation arrives, if the author's
  removal was waiting for it.
- A change that's canceled for several reasons shows one, which can switch as other changes arrive.
  If every invitation or promotion that could have served was canceled, it names only one of them.
- A removal that loses by seniority says who was senior, but not that they stay, since another removal
  may still take them out.
- There are 2 to 9 phones, so that one digit picks each. All know from the start that Ann founded the
  group, and learn anything else only by an exchange or a pass, even their own invitation.
- Any two phones may exchange histories, members or not. They hand over waiting changes too.
- A message goes to the other members on the sender's phone. Other phones carry it sealed. It never
  waits, is never canceled, and no change waits for it.
- A message is highlighted only for a removal or departure that comes earlier in the script. It stays
  highlighted if the removal is canceled or the person is invited back, and the explanation says so.
- A phone refuses a step by what it knows: inviting a member, even as moderator, promoting anyone but
  a plain member, removing a non-member or oneself, or acting without the right to.
- `m` promotes someone who's in the group on that phone, and invites anyone else as moderator.
- A promotion makes a moderator until they next leave or are removed. If its author turns out to have
  been removed or never to have joined, it's canceled under all three rules, with what was done with
  it, and the person is a plain member again.
- A promotion brings nobody in. It's canceled, with what was done with it, if it crosses that person's
  removal or departure, or if no invitation of theirs that its author knew of holds. An invitation
  that its author hadn't seen keeps them in as a plain member, but can't save the promotion.
- A pane shows a promotion as `Ann ^Cy`, at any width.
- A refused step isn't added. One that becomes refused, after an edit or a switch of rule, stays in
  the script, is marked ⊘ and does nothing.
- Stepping to a step that did nothing picks the phone that took it, or Ann's if they all did.
- Crossed invitations with different roles make a moderator.
- Seniority goes by how many changes a moderator's invitation or promotion built on, and then by
  name. Someone who comes back starts afresh.
- A group can end up with no moderators, or no members.
- If an edit leaves more steps refused than before, the notice counts all that are now refused. What
  `x` reports is worded more briefly where it wouldn't fit.
- Saving renumbers the steps and keeps the comments. It asks before it replaces a file that was
  edited elsewhere, or that holds another script than the one that's open.
- Where a notice or a question about saving wouldn't fit, the start of its path is replaced by `…`.
- `q` and `o` ask if there are unsaved steps. A switched rule or an added phone doesn't count.
- Ctrl-C quits at once, without asking about unsaved steps, and exits with 130.
- A file with a mistake is reported by line, with exit code 1, and is left alone.
- A script may be of any length, but the program is built for a few hundred steps.
- Where "Once all have caught up" wouldn't fit, "! 1 stray message" becomes "! 1 stray", or "! 1".
- In the findings, the founding counts as Ann's invitation, so she's never listed as "Never joined".
- A promotion doesn't count as an invitation, for "Never joined" or for "Still in".
- The explanation says that a removal stands "only because of" the rule "removals stand" exactly when
  the comparison lists it as pushed through, even if "both go" would let it stand too.
- In the comparison, `w`, `?` and Backspace work as usual. `o`, `u` and `+` do nothing.
- The comparison opens with its first row picked. While the picked step has no row, the next row is
  picked in its place, or else the last. With no rows, it says that the rules agree so far, and Enter
  only closes it.
- The comparison keeps up with the keys at 300 steps, and does no work while it's closed. At 80 by 24,
  whatever doesn't fit can be scrolled to.
