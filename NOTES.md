# Notes

## Open questions
None.

## Rules that always hold

### Who may see and do what
- A **visitor** can join or sign in, and sees nothing of any pool.
- A **player** sees every pool, who has entered it, its results and its history. They enter one bracket in each pool, and can change or withdraw it until the lock.
- An **organizer** may play like anyone else, and can also start, edit, lock and delete any pool, post and correct its results, and invite or disable players.
- An **admin** is an organizer who also gives out roles.
- Only organizers and admins see email addresses.

### Names
- Nobody can take a name that another account has, even an invited or disabled one, and even when two people try at once.
- Names are the same if they differ only in case, in spaces at the ends, or in how many spaces stand between words.
- My own name never blocks me. A rename or a withdrawn invitation frees the old name.

### Brackets
- A bracket names a winner for all seven games, and only advances a team that it picked in the round before.
- While a pool is open, a bracket that I save from an up-to-date screen is accepted, and has the picks that I sent.
- For as long as my bracket is in a pool, its teams and points are those that I saved it under.
- Nobody sees my picks before the lock, not even an organizer or an admin. After it, every player does.
- Nobody else can enter or change my bracket. It only goes if I withdraw it, or its pool is deleted before the lock. So nobody can strike it out, and if my account is disabled, it stays and can win.
- After the lock or the deadline, no bracket is added, changed or withdrawn, even from a screen left open.
- A lock is final, and a locked pool's teams and points stay as they were. It can only be deleted if nobody entered it.

### Results and scores
- Only an organizer changes a pool, except that it locks by itself at its deadline.
- No result is posted before the lock, and a game is only won by a team that's in it.
- Every change to the results is in the pool's history, with the account that made it and when. Nobody can rewrite that, though the account is shown by its present name.
- A correction takes back only the later wins of the team that turns out to have lost.
- A correct pick earns more in each later round.
- Scores always follow from the results as they stand, so a correction rescores everyone.
- Every entrant is in the standings once, and my place is one more than the number of players ahead of me. So equal points share a place, and can share the win.
- I'm marked eliminated exactly when no remaining outcome puts me first or tied for first.
- I'm told that I've clinched only if nobody can pass me, and that I've won only if nobody can draw level.
- If I'm told that I can't do without a result, there's no way for me to finish first without it. No such result is left out, unless it follows from those that I'm told, and they're only called enough if they are.

## Other rules
- Anyone who can reach the server and confirms an email address may join, unless share/joining.stet makes it invitation only.
- A visitor is only told that a name is taken once they've entered their mailed code. They can then choose another, and use the same code.
- In a name, a tab or a no-break space counts as a space, and ß is the lower case of SS.
- Accounts that already share a name keep it, and can change its case or spacing. One that gives it up can't go back to it while another has it.
- An admin from the server's settings is always added, under the first free name of "Admin", "Admin 2", "Admin 3" and so on.
- An organizer can't lock a pool that nobody has entered.
- A pool with brackets isn't locked or deleted if its entrants aren't those that the organizer saw. They're told, and can press again.
- A deadline is optional, and has to be in the future when it's set.
- A pool's teams have different names, whatever their case.
- While a pool holds any bracket, an edit that changes its teams or points, even by one letter, is refused whole. Its title and deadline can still be edited. Once every bracket is withdrawn, everything can.
- A pool that was edited with brackets in, before there was a freeze, is frozen as it now stands.
- Both pool forms warn that the teams and points freeze at the first bracket. After that, the edit form shows the saved ones as fixed, in place of any that were typed, and says why.
- A bracket isn't saved or withdrawn if the teams, the points or the saved bracket have changed since the player saw them. They're told, and can press again.
- A game's result can be posted once both of its teams are known, and can be taken back at any time. A later result that doesn't depend on it stays.
- Picks count only once all seven are made and saved. Those made while a save is on its way stay on the screen, unsaved. A player is asked before leaving unsaved picks, and is told if the pool locks on them.
- The lock's dialog warns an organizer if their screen holds unsaved picks as it opens, including a partial bracket, or one whose save is still on its way. Cancelling keeps those picks.
- A pool's points are 1, 2 and 4 by round, or 2, 3 and 4, or 1, 3 and 9. A pick is correct if that team wins that game, whoever it beats.
- "Ways to finish first" counts outcomes, ties included. It isn't a probability.
- "What if?" saves nothing, and starts over whenever a real result changes.
