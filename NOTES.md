# Notes

## Rules that always hold

### Who may see and do what
- A **visitor** can join or sign in, and sees nothing of any pool.
- A **player** sees every pool, who has entered it, its results and its history. They enter one bracket in each pool, and can change or withdraw it until the lock.
- An **organizer** may play like anyone else, and can also start, edit, lock and delete any pool, post and correct its results, and invite or disable players. Nobody else changes a pool, except that it locks by itself at its deadline.
- An **admin** is an organizer who also gives out roles.
- Only organizers and admins see email addresses.

### Names
- Nobody can take a name that another account has, even an invited or disabled one, and even when two people try at once. Names are the same if they differ only in case, in spaces at the ends, or in how many spaces stand between words. A tab or a no-break space counts as a space, and ß is the lower case of SS. My own name never blocks me, and a rename or a withdrawn invitation frees it, unless another account already shared it.
- No new name for a person, a team or a pool has any of U+202A to U+202E or U+2066 to U+2069, which change the direction of text. It's refused before any code is mailed, and the pool forms say so at its field. One that's already saved blocks nothing, and can move in the draw, but any respelling is a new name.

### Brackets
- A bracket names a winner for all seven games, and only advances a team that it picked in the round before.
- In a pool with the tiebreaker, every bracket has a guess at the final's total, from 0 to 999. It's part of the bracket, so it's sealed, changed, withdrawn and locked with it. Other pools refuse guesses and totals.
- While a pool is open, a bracket that I save from an up-to-date screen is accepted, and has the picks and the guess that I sent. If the teams, the points, the tiebreaker or my saved bracket have changed since I saw them, a save or a withdrawal is stopped, and I can press again.
- My bracket never has a team picked that I didn't pick by that name.
- **The freeze.** While a pool holds any bracket, an edit that changes its teams, points or tiebreaker, even by one letter, is refused whole. Its title and deadline can still be edited, and once every bracket is withdrawn, everything can. Both pool forms warn of this, and a frozen form shows the saved values as fixed, in place of any that were typed, and says why.
- **Unsaved picks.** My screen only calls my picks or my guess unsaved when they hold a change that I made and haven't saved.
  - They count only once all seven picks are made and saved. A change that's made while a save is on its way stays on the screen, unsaved. Neither picks nor a guess is kept on the device, so a reload loses what's unsaved.
  - A change ends once what I changed matches what's saved, however it came to, and " 040" matches 40. From then on, the screen follows saves and withdrawals that are made elsewhere. Until then, its picks and guess both stay.
  - Any change to the draw that my screen hears of clears its unsaved picks, but not its guess. If it had picks, it says so until my next pick, or until it shows a bracket that I've saved elsewhere. No other edit clears anything.
  - I'm asked before leaving them, and told if the pool locks on them. The lock's dialog warns an organizer of their own, even a partial bracket or one whose save is on its way, and cancelling keeps them.
- Nobody learns anything of my picks or my guess before the lock, not even an organizer or an admin, and not from the office's favorite. After it, every player sees them.
- Nobody else can enter or change my bracket. It only goes if I withdraw it, or its pool is deleted before the lock. If my account is disabled, it stays and can win.
- A lock is final. After it or the deadline, no bracket is added, changed or withdrawn, even from a screen left open. A locked pool can't be edited, and can only be deleted if nobody entered it.

### Results and scores
- No result is posted before the lock, and a game is only won by a team that's in it.
- A pool only has a total while its final has a winner. Correcting that winner keeps it, and whatever leaves the final without one takes it back, in the same item of the history.
- Every change to the results or the total is in the pool's history, with the account that made it and when. Nobody can rewrite that, though the account is shown by its present name.
- A correction takes back only the later wins of the team that turns out to have lost.
- A pick is correct if that team wins that game, whoever it beats, and it earns more in each later round.
- Scores and places always follow from the results and the total as they stand, so a correction rescores everyone.
- Every entrant is in the standings once, and my place is one more than the number of players ahead of me. Players share a place, and can share the win, if neither is ahead.
- A guess never puts me ahead of someone with more points. On equal points, the guess nearer the posted total is always ahead, whether it's over or under. Until a total is posted, equal points share a place.
- I'm marked eliminated exactly when no remaining outcome puts me first or tied for first. An outcome includes the final's total, which may be any from 0 to 999 until it's posted.
- I'm told that I've clinched only if nobody can pass me, and that I've won only if nobody can draw level.
- If I'm told that I can't do without a result, there's no way for me to finish first without it. No such result is left out, unless it follows from those that I'm told, and the same goes for the totals that I need. They're called enough exactly when meeting them all assures a share of first.
- No team is picked as champion by more of a pool's brackets than a favorite that its card names, and the numbers beside it are exact.

## Other rules

### Accounts
- A visitor is only told that a name is taken once they've entered their mailed code. They can then choose another, and use the same code.
- An admin from the server's settings gets the first free name of "Admin", "Admin 2", "Admin 3" and so on.

### Organizing
- A pool's teams have different names, whatever their case. A deadline has to be in the future when it's set.
- If another organizer changes a team while I'm editing the draw, its field says "Now saved as Herons", until my draw is the saved one again. The deadline has such a note too. "Keep mine" and "Use theirs" choose for the whole draw.
- An organizer can't lock a pool that nobody has entered.
- A pool with brackets isn't locked or deleted if its entrants aren't those that the organizer saw. They're told, and can press again.
- A game's result can be posted once both of its teams are known, and can be taken back at any time.
- No result or total is posted from a screen that's behind on either the results or the total.
- A guess or a total is typed in digits, and spaces around it are ignored. A blank total is refused, and doesn't take back the posted one.
- While a pool is waiting for the total, an organizer's Results screen shows its form without scrolling in a 1280 by 800 window, and posting the result that starts the wait brings it into view. At no size does it cover a game or the champion.

### Following a pool
- "Ways to finish first" counts the games' outcomes in which some possible total puts me first or tied. It isn't a probability.
- If my needs aren't enough, other games are only blamed when they could meet those needs and still leave me no total that would do. Otherwise I'm told that the total may have to be in a narrower range.
- In "Every way to finish first", a row also names each total at the end of its range at which another guess draws level.
- The winners are announced once all seven games are played and no possible total would change them. The pool says "Waiting for the total" until that's posted, even then, since it can still settle lower places.
- A win is "on the tiebreaker" only if someone with as many points lost by their guess.
- "What if?" saves nothing, and starts over whenever a real result or the real total changes. A total that's tried there goes when its final loses its winner.
- The office's favorite counts the brackets of disabled accounts too. Everyone sees the same line, no result changes it, and a pool with no brackets has none. Up to three teams that are level are named, in the order of the draw. With more, the card says "No clear office favorite".
