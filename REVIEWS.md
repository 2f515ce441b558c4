# Reviews

## 2027-01-08, at 4a6c4b8

One small bug, in the picker. I found no wrong score or verdict, no leak of a sealed bracket, and no lost data.

### What I tried
This was on the built server with Chromium, and in scenes.
- **Standings.** I compared the page with a model of my own in 110 random pools, with ties, guesses at 0 and 999, corrections and results taken back. Places, points, ways and verdicts all matched, and every result that a player was said to need was needed. So did the favorites in the list's reply, for 118 pools.
- **Callers and restarts.** Forty players saved up to a deadline, and then I killed the server. Each had the last bracket that was accepted. A store that's cut in half is refused at the start. A visitor, a player and an organizer were each refused calls above their role.
- **Screens.** I tried slow and lost replies, going offline across the lock, changes behind an open dialog, Back between two pools, a pool deleted under its player, and nine windows at once.
- **Odd input.** I tried odd names and guesses, the longest team names, and deadlines that are half typed, in the year 9999, or at a change of the clocks.
- **Size.** With 2,000 players, the standings open in about a second.

### Bugs
**1. A player is told that her latest picks don't count, when they do.**
- **Input.** Ann has saved ACEG AE A, and has the pool open on her laptop. There she presses "Ants in Final", which is already her pick. (Pressing Eels and then Ants does the same.) The screen still says "Your bracket is saved and sealed." Later, on her phone, she saves BDFH DH H. Then the organizer locks the pool.
- **The right answer.** The laptop shows BDFH DH H as saved, and gives no warning at the lock, which is what it does without that press. She left nothing unsaved there, as the screen itself said, and her latest picks are the ones that count. NOTES.md has the warning for a pool that locks on unsaved picks.
- **What it did.** The laptop kept showing ACEG AE A, now with "All 7 picked, but not saved yet." At the lock it said "The pool locked before your latest picks were saved, so they don't count", above standings that had her Hawks. If she heeds the first message, "Save bracket" is stopped once, with the old picks still showing, and a second press replaces her newer bracket with them. After a withdrawal on the phone, the laptop likewise shows the old picks as unsaved.

### For the owner to decide
README.md or NOTES.md names the first three as gaps. I saw each of these happen.
- **Can two players look the same?** "Ann", "Ann" with a Cyrillic А, and "Ann" with a zero-width space were all accepted, as were both ways of typing "José", and the Turkish "IŞIK" and "Işık". The standings and the winners' banner give no way to tell the Anns apart. A name that starts with the invisible U+202E also turns the rest of the banner backward, so that "12 points" reads "stniop 21".
- **Should one person be able to enter twice?** As it's shipped, zed@ and zed+2@ can both join, and nobody can strike out a bracket.
- **Should names be fixed once a pool is locked?** After Ann won and became "Ann Lee", the loser took the name "ann", and the finished standings showed him under it. An organizer who renames is also renamed throughout the history, with no trace of the old name.
- **Should team names ignore spacing, as people's do?** A draw can have both "Red Sox" and the same name with two spaces.
- **May the total's form cover the final on a small laptop?** In a 1366 by 650 window it hides both finalists until the organizer scrolls. At 1280 by 800, which is what the ticket asks for, it covers no game.
