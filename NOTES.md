# Notes

## Open questions
There are none.

## Rules that always hold

### Who may see and do what
- A **visitor** can join or sign in, and sees nothing of any pool.
- A **player** sees every pool, who has entered it, its results and its history. They enter one bracket in each pool, and can change or withdraw it until the lock.
- An **organizer** may play like anyone else, and can also start, edit, lock and delete any pool, post and correct its results, and invite or disable players.
- An **admin** is an organizer who also gives out roles.
- Only organizers and admins see email addresses.

### Names
- Nobody can take a name that another account has, even an invited or disabled one, and even when two people try at once.
- Names are the same if they differ only in case, in spaces at the ends, or in how many spaces stand between words.
- My own name never blocks me. A rename or a withdrawn invitation frees the old name.
- No new name for a person, a team or a pool has a hidden character that changes the direction of text, which is any of U+202A to U+202E or U+2066 to U+2069. A name that's already saved stays, and blocks nothing.

### Brackets
- A bracket names a winner for all seven games, and only advances a team that it picked in the round before.
- In a pool with the tiebreaker, every bracket has a guess at the final's total, from 0 to 999. It's part of the bracket, so it's sealed, changed, withdrawn and locked with it. Other pools refuse guesses and totals.
- While a pool is open, a bracket that I save from an up-to-date screen is accepted, and has the picks and the guess that I sent.
- My screen only calls my picks unsaved when they hold a change that I made and haven't saved.
- My bracket never has a team picked that I didn't pick by that name.
- For as long as my bracket is in a pool, its teams, points and tiebreaker are those that I saved it under.
- Nobody learns anything of my picks or my guess before the lock, not even an organizer or an admin. After it, every player sees them.
- Nobody else can enter or change my bracket. It only goes if I withdraw it, or its pool is deleted before the lock. So nobody can strike it out, and if my account is disabled, it stays and can win.
- After the lock or the deadline, no bracket is added, changed or withdrawn, even from a screen left open.
- A lock is final, and a locked pool's teams, points and tiebreaker stay as they were. It can only be deleted if nobody entered it.

### Results and scores
- Only an organizer changes a pool, except that it locks by itself at its deadline.
- No result is posted before the lock, and a game is only won by a team that's in it.
- A pool only has a total while its final has a winner. Correcting that winner keeps it, and whatever leaves the final without one takes it back, in the same item of the history.
- Every change to the results or the total is in the pool's history, with the account that made it and when. Nobody can rewrite that, though the account is shown by its present name.
- A correction takes back only the later wins of the team that turns out to have lost.
- A correct pick earns more in each later round.
- Scores and places always follow from the results and the total as they stand, so a correction rescores everyone.
- Every entrant is in the standings once, and my place is one more than the number of players ahead of me. Players share a place, and can share the win, if neither is ahead.
- A guess never puts me ahead of someone with more points. On equal points, the guess nearer the posted total is always ahead, whether it's over or under. Until a total is posted, equal points share a place.
- An outcome includes the final's total. Until that's posted, every one from 0 to 999 is possible.
- I'm marked eliminated exactly when no remaining outcome puts me first or tied for first.
- I'm told that I've clinched only if nobody can pass me, and that I've won only if nobody can draw level.
- If I'm told that I can't do without a result, there's no way for me to finish first without it. No such result is left out, unless it follows from those that I'm told, and the same goes for the totals that I need. They're called enough exactly when meeting them all assures a share of first.

### The office's favorite
- A pool's card says nothing of a favorite until the lock, even to the only player in it, since that would tell of sealed picks.
- No team is picked as champion by more of a pool's brackets than a favorite that its card names, and the numbers beside it are exact.

## Other rules
- Anyone who can reach the server and confirms an email address may join, unless share/joining.stet makes it invitation only.
- A visitor is only told that a name is taken once they've entered their mailed code. They can then choose another, and use the same code.
- A name that changes the direction of text is refused before any code is mailed, and the pool forms say so at its field. One that's already saved can be saved again just as it is, even in another place in the draw, but any respelling is a new name.
- In a name, a tab or a no-break space counts as a space, and ß is the lower case of SS.
- Accounts that already share a name keep it, and can change its case or spacing. One that gives it up can't go back to it while another has it.
- An admin from the server's settings is always added, under the first free name of "Admin", "Admin 2", "Admin 3" and so on.
- An organizer can't lock a pool that nobody has entered.
- A pool with brackets isn't locked or deleted if its entrants aren't those that the organizer saw. They're told, and can press again.
- A deadline is optional, and has to be in the future when it's set.
- A pool's teams have different names, whatever their case.
- While a pool holds any bracket, an edit that changes its teams, points or tiebreaker, even by one letter, is refused whole. Its title and deadline can still be edited. Once every bracket is withdrawn, everything can.
- A pool that was edited with brackets in, before there was a freeze, is frozen as it now stands.
- Both pool forms warn that the teams, points and tiebreaker freeze at the first bracket. After that, the edit form shows the saved ones as fixed, in place of any that were typed, and says why.
- If another organizer changes a team while I'm editing the draw, its field says "Now saved as Herons", until my draw is the saved one again. The deadline has such a note too. "Keep mine" and "Use theirs" choose for the whole draw.
- A bracket isn't saved or withdrawn if the teams, the points, the tiebreaker or the saved bracket have changed since the player saw them. They're told, and can press again.
- A game's result can be posted once both of its teams are known, and can be taken back at any time. A later result that doesn't depend on it stays.
- No result or total is posted from a screen that's behind on either the results or the total.
- A guess or a total is typed in digits, and spaces around it are ignored. A blank total is refused, and doesn't take back the posted one.
- An unsaved guess counts as unsaved picks. It isn't kept on the device, so a reload loses it as it does them.
- Picks count only once all seven are made and saved. Those made while a save is on its way stay on the screen, unsaved. A player is asked before leaving unsaved picks, and is told if the pool locks on them.
- A screen holds nothing unsaved once its picks and guess match the saved ones, however they came to, and " 040" matches 40. The same goes if just the picks or just the guess were changed there, and that part is then saved elsewhere. From then on it follows saves and withdrawals that are made elsewhere. Otherwise its picks and guess both stay as they are.
- Any change to the draw, even of one letter, clears a screen's unsaved picks, and it says so until its player's next pick, or until it shows a bracket that they've saved elsewhere. A guess that's typed and unsaved stays. A screen with no picks says nothing, and no other edit clears anything. Nor does one that was undone before the screen heard of it.
- The lock's dialog warns an organizer if their screen holds unsaved picks as it opens, including a partial bracket, or one whose save is still on its way. Cancelling keeps those picks.
- A pool's points are 1, 2 and 4 by round, or 2, 3 and 4, or 1, 3 and 9. A pick is correct if that team wins that game, whoever it beats.
- "Ways to finish first" counts the games' outcomes in which some possible total puts me first or tied. It isn't a probability.
- If my needs aren't enough, other games are only blamed when they could meet those needs and still leave me no total that would do. Otherwise I'm told that the total may have to be in a narrower range.
- In "Every way to finish first", a row also names each total at the end of its range at which another guess draws level.
- The winners are announced once all seven games are played and no possible total would change them. The pool says "Waiting for the total" until that's posted, even then, since it can still settle lower places.
- A win is "on the tiebreaker" only if someone with as many points lost by their guess.
- "What if?" saves nothing, and starts over whenever a real result or the real total changes. A total that's tried there goes when its final loses its winner.
- A locked pool's favorite is the team that the most brackets pick to win the final, counting those of disabled accounts. Everyone sees the same line, and no result changes it. A pool with no brackets has none.
- Up to three teams that are level as favorites are named, in the order of the draw. With more, the card says "No clear office favorite".
- While a pool is waiting for the total, an organizer's Results screen shows its form without scrolling in a 1280 by 800 window, and posting the result that starts the wait brings it into view. At no size does it cover a game or the champion.
