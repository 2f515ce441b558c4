# Reviews

## 2027-01-08, at 4a6c4b8

One small bug, in the picker. I found no wrong score or verdict, no leak of a sealed bracket, and no lost data.

### What I tried
This was on the built server with Chromium, and in scenes.
- **Standings.** I compared the page with a model of my own in 110 random pools, with ties, guesses at 0 and 999, corrections and results taken back. Places, points, ways and verdicts all matched, and every result that a player was said to need was needed. So did the favorites in the list's reply, for 118 pools.
- **Callers and restarts.** Forty players saved up to a deadline, and then I killed the server. Each had the last bracket that was accepted. A store that's cut in half is refused at the start. A visitor, a player and an organizer were each refused calls above their role.
- **Screens.** I tried slow and lost replies, going offline across the lock, changes behind an open dialog, Back between two pools, a pool deleted under its player, and nine windows at once.
- **Odd input.** I tried odd names and guesses, the longest team names, and deadlines that are half typed, in the year 9999, or at a change of the clocks.
- **Size.** With 2,000 players, the standings open in about a second.

### Bugs
**1. A player is told that her latest picks don't count, when they do.**
- **Input.** Ann has saved ACEG AE A, and has the pool open on her laptop. There she presses "Ants in Final", which is already her pick. (Pressing Eels and then Ants does the same.) The screen still says "Your bracket is saved and sealed." Later, on her phone, she saves BDFH DH H. Then the organizer locks the pool.
- **The right answer.** The laptop shows BDFH DH H as saved, and gives no warning at the lock, which is what it does without that press. She left nothing unsaved there, as the screen itself said, and her latest picks are the ones that count. NOTES.md has the warning for a pool that locks on unsaved picks.
- **What it did.** The laptop kept showing ACEG AE A, now with "All 7 picked, but not saved yet." At the lock it said "The pool locked before your latest picks were saved, so they don't count", above standings that had her Hawks. If she heeds the first message, "Save bracket" is stopped once, with the old picks still showing, and a second press replaces her newer bracket with them. After a withdrawal on the phone, the laptop likewise shows the old picks as unsaved.

### For the owner to decide
README.md or NOTES.md names the first three as gaps. I saw each of these happen.
- **Can two players look the same?** "Ann", "Ann" with a Cyrillic А, and "Ann" with a zero-width space were all accepted, as were both ways of typing "José", and the Turkish "IŞIK" and "Işık". The standings and the winners' banner give no way to tell the Anns apart. A name that starts with the invisible U+202E also turns the rest of the banner backward, so that "12 points" reads "stniop 21".
- **Should one person be able to enter twice?** As it's shipped, zed@ and zed+2@ can both join, and nobody can strike out a bracket.
- **Should names be fixed once a pool is locked?** After Ann won and became "Ann Lee", the loser took the name "ann", and the finished standings showed him under it. An organizer who renames is also renamed throughout the history, with no trace of the old name.
- **Should team names ignore spacing, as people's do?** A draw can have both "Red Sox" and the same name with two spaces.
- **May the total's form cover the final on a small laptop?** In a 1366 by 650 window it hides both finalists until the organizer scrolls. At 1280 by 800, which is what the ticket asks for, it covers no game.

## 2027-01-08, a second review, at 8895f6e

I looked where the review above didn't, and found no new bug. Its bug in the picker is still there.

### What I tried
This was on the built server, with Chromium.
- **A player's screen and "What if?".** I compared them with a model of my own in 294 states of 42 random pools, on screens that stayed open through corrections and totals. The marks, whom to root for, each way to finish first with its totals and ties, and the imagined points and winners all matched. No need was left out, and "That's enough" was always right.
- **Accounts.** I tried inviting an address twice, joining over an invitation or an account, a link that's used twice, and admins removing each other at once. Nobody gained a role or an account that wasn't theirs. Mail that was queued while the relay was down arrived after a restart, though the relay refused other addresses.
- **A shared computer.** Back after signing out, and another person signing in over an ended session, showed no sealed picks. Nor did the HTML that an admin or a visitor is sent. A player who signs in again keeps her unsaved picks.
- **The pool forms.** I tried two organizers at once, a reload or Back across the freeze, and one deadline from two time zones.
- **Stored data.** A store from the build at 9ac94b8 opened with the same standings, and a tab from that build was told to reload. When the store's file couldn't grow, the posting was refused, and all 51 that had been accepted were there after a restart.
- **The rest.** I tried markup and control characters in names, sorting the standings, picking by keyboard, a dark screen 320 pixels wide, and README.md's way of starting. A list of 501 pools opens in about a second, as does a history of over 1,000 postings.

I couldn't try the Dockerfile or out/backup, since `stet deploy` needs a tool that isn't installed here.

### For the owner to decide
I saw each of these happen. The program gives some warning in each, so I don't count them as bugs.
- **Should unsaved picks follow a team when the draw is edited?** In a pool that nobody had entered, Ann picked Ants to win it all, and an organizer swapped Ants and Bees in Quarterfinal 1. Her screen then had Bees winning it all. Her next "Save bracket" was stopped, but only with "this has changed since you opened it", which doesn't say that her picks have.
- **Should two organizers' edits to different teams both be kept?** One changed Hawks to Herons and saved, while another was changing Ants to Apes. The second was offered "Keep mine" or "Use theirs" for the whole draw, and was never shown Herons. "Keep mine" put Hawks back, and the first bracket would freeze that.
- **Should README.md say that ADMIN_EMAIL has to be a new address?** It says that the server can start with no admin. If the owner joins then, and later restarts with that same address as ADMIN_EMAIL, they stay a player and nobody can start a pool. Only the server's log says why.
