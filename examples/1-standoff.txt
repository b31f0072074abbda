# Two moderators remove each other
# Ann and Ben fall out while they're both offline. Press Space to take each step.
phones 4
rule both go

1. Ann invites Ben as moderator
2. Ann invites Cy as moderator
3. Ann invites Dee
4. Everyone exchanges
   # All four phones agree. Now they go offline.
5. Ann removes Ben
6. Ben removes Ann
   # Each phone shows its owner as the winner.
7. Ben removes Dee
8. Ben exchanges with Cy
   # Cy has heard only Ben's side.
9. Ann exchanges with Dee
10. Everyone exchanges
   # Cy and Dee heard it in opposite orders, yet agree. Press t to try the other rule.
