# A message reaches someone who was removed
# Ann removes Dee, but Cy hasn't heard yet, and writes to the whole group.
phones 4
rule both go

1. Ann invites Ben
2. Ann invites Cy
3. Ann invites Dee
4. Everyone exchanges
5. Ann removes Dee
6. Ann exchanges with Ben
7. Ben says "New meeting place soon"
   # Ben knows, so this isn't addressed to Dee.
8. Cy says "Let's meet at the old mill"
9. Cy exchanges with Dee
   # Dee can read it, and no rule can take that back.
10. Everyone exchanges
