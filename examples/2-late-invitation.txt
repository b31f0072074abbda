# An invitation crosses a removal
# Ben invites Cy, not knowing that Ann has already let Cy in and removed them.
phones 3
rule both go

1. Ann invites Ben as moderator
2. Ann exchanges with Ben
3. Ann invites Cy
4. Ann removes Cy
5. Ben invites Cy
   # This is the latest change, but Ben knows nothing of the removal.
6. Ben exchanges with Cy
7. Everyone exchanges
   # The removal holds.
8. Ben invites Cy
   # This time Ben knows of the removal, so the invitation counts.
9. Everyone exchanges
