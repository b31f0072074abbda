# Changes arrive out of order
# Cy's phone gets three changes in reverse, and can't use any until the first arrives.
phones 3
rule both go

1. Ann invites Ben as moderator
2. Ann exchanges with Ben
3. Ben invites Cy
4. Ben removes Ann
5. Ben passes #4 to Cy
   # Cy's phone doesn't even know who Ben is.
6. Ben passes #3 to Cy
7. Ann passes #1 to Cy
   # All three take effect at once.
8. Everyone exchanges
