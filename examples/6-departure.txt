# Someone leaves, and is invited at the same time
# Cy joins and leaves while Ben is offline. Ben still thinks that Cy would like to join.
phones 3
rule both go

1. Ann invites Ben as moderator
2. Ann exchanges with Ben
3. Ann invites Cy
4. Ann exchanges with Cy
5. Cy leaves
6. Ben invites Cy
7. Ann says "Welcome, Cy!"
8. Everyone exchanges
   # Cy isn't pulled back in.
