# Notes

## Open questions about the spec
- **Who wins when two moderators remove each other?** The spec leaves that to the messenger, so the
  program has two rules and a key to switch: "both go", which is the default, and "senior stays".
- **Can anything undo a removal?** An invitation made unaware of it can't. But a removal is canceled
  if its author turns out to have been removed too, never to have joined, or to be outranked, and its
  target is then still in the group. That can come to light as an invitation arrives, if the author's
  removal was waiting for it.
- **Should someone who never joins be able to tip a standoff?** Today they can. Ann makes Cy a
  moderator and removes Ben, and she and Cy remove each other. Ben, who has seen none of that, makes
  Dee a moderator. So far Ann and Cy both go. But if Dee removes Ann too, that puts Cy's invitation
  in dispute, so Ann's removals prevail and only she stays. The sure alternative is that no removal
  is ever canceled, but then a removed moderator who stays offline can remove everyone.
- **Is a message highlighted if the removal is made after it was sent?** No. The removal has to come
  earlier in the script, since until then there was nothing for the sender to receive.
- **Is it still highlighted if that removal is later canceled, or the person is invited back?** Yes,
  since the sender missed it all the same. The explanation says what became of it.
- **Is it highlighted for a departure, or for a removal that has arrived but is waiting?** Yes. The
  spec names only removals that the sender "hadn't yet received", which would leave both unmarked.
- **Should a change that's canceled for several reasons show them all?** It shows one, and which one
  can switch as other changes arrive.
- **Should Ctrl-C ask about unsaved steps?** It quits at once, and exits with 130.
- **How long may a script be?** There's no limit, but it's built for a few hundred steps. README.md
  has timings.

## Rules that must always hold
1. Phones that hold the same changes show the same members, whatever order those arrived in.
2. A change waits until those it builds on have arrived, and no longer.
3. An invitation made without knowledge of a removal never undoes that removal. A change's fate on a
   phone alters only when a removal or a departure takes effect there, on arrival or after waiting.
   Only seniority can cancel a removal by a moderator in good standing.
4. Nobody is in the group without an invitation, and nobody who left is pulled back in by an
   invitation that was made unaware of their leaving.
5. A message is highlighted exactly when it's addressed to someone whose removal or departure hadn't
   reached the sender, or was still waiting there.
6. Stepping back shows exactly what was shown before, and a saved script plays the same way again.

## Other rules that a user would notice
- There are 2 to 9 phones, so that one digit picks each. All know from the start that Ann founded the
  group, and learn anything else only by an exchange or a pass, even their own invitation.
- Any two phones may exchange histories, members or not. They hand over waiting changes too.
- A message goes to the other members on the sender's phone. Other phones carry it sealed. It never
  waits, is never canceled, and no change waits for it.
- A phone refuses a step by what it knows: inviting a member, removing a non-member or oneself, or
  acting without the right to. So nobody is promoted, except by being removed and invited again.
- A refused step isn't added. One that becomes refused, after an edit or a switch of rule, stays in
  the script, is marked ⊘ and does nothing.
- Stepping to a step that did nothing picks the phone that took it, or Ann's if they all did.
- Crossed invitations with different roles make a moderator.
- Seniority goes by how many changes a moderator's invitation built on, and then by name. Someone who
  comes back starts afresh.
- A group can end up with no moderators, or no members.
- Deleting a step also deletes the steps that pass on what it made.
- Saving renumbers the steps and keeps the comments. It asks before it replaces a file that was
  edited elsewhere, or that holds another script than the one that's open.
- `q` and `o` ask if there are unsaved steps. A switched rule or an added phone doesn't count.
- A file with a mistake is reported by line, with exit code 1, and is left alone.
