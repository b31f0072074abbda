# A removed moderator brings in an ally
# Ben, already removed on Ann's phone, makes Cy a moderator, and Cy strikes back.
phones 4
rule both go

1. Ann invites Ben as moderator
2. Everyone exchanges
3. Ann removes Ben
4. Ben invites Cy as moderator
5. Ben exchanges with Cy
6. Cy invites Dee
7. Cy removes Ann
8. Cy exchanges with Dee
9. Everyone exchanges
   # Cy's invitation falls, and with it all that Cy did.
