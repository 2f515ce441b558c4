# Office Bracket Pool

A prediction pool for an eight-team knockout. An organizer enters the teams, coworkers fill in sealed brackets, and the pool locks by hand or at a deadline. As results come in, each player sees their standing, whether they can still finish first, the results that they can't do without, and whom to root for. "What if?" lets them try out the remaining games. Once a pool is locked, its card in the list names the office's favorite, which is the team that the most brackets pick to win the final.

A pool can also break ties by the final's total score. Each bracket then has a sealed guess at that, and once an organizer posts it, the nearer guess is ahead among players on equal points.

## Starting it

    ADMIN_EMAIL=you@example.com ADMIN_PASSWORD=choose-a-password stet run --watch

Open http://127.0.0.1:8081, sign in with those, and press **New pool**. Coworkers create their own accounts with a mailed code, which `stet run` prints. The server also starts with no settings, but nobody can start a pool until there's an admin.

On the People screen, admins make others organizers or admins, and can demote or disable each other.

Anyone who confirms an address may join, so one person can enter several times, as ann@ and ann+2@, and nobody can strike out a bracket. **Where there's a prize, make it invitation only,** by setting `anyone_may_join` to false in share/joining.stet.

A pool's teams, points and tiebreaker freeze at its first bracket, so check them before you open it.

Nobody can take a name that another account has, whatever its case or spacing. **Lookalike characters aren't caught,** such as a Cyrillic А for a Latin A, an invisible character, or an accent that's typed apart from its letter. Accounts that already shared a name keep it.

A new name for a person, a team or a pool is refused if it has a hidden character that changes the direction of text, which is any of U+202A to U+202E or U+2066 to U+2069. Right-to-left scripts are welcome. **A name that was saved before that check stays as it is,** and can still turn the words after it backward, as in the winner's banner. A person who has one has to rename themselves, and a team's can't change while its pool has brackets.

`stet prove` proves the claims, and `stet test` runs the tests. Seven check the layout, and only run with `--browser`. The tests and `--watch` need Node 22.15 or later. After changing a saved type, run `stet accept`.

## What's proved

**For every change that the server can make** (src/pool_rules.stet and src/names.stet):
- No bracket is added, changed or removed after the lock or the deadline. Here and below, a bracket includes its guess.
- Nobody changes someone else's bracket, except by deleting its whole pool before the lock. Each bracket is kept under the account that saved it.
- A pool's teams, points and tiebreaker don't change while it holds a bracket.
- Only an organizer or an admin changes a pool, except that it locks at its deadline. That only an admin can give out those roles is only tested.
- A locked pool keeps its lock, its teams, its points and its tiebreaker, and can only be deleted if nobody entered it.
- A pool only gets a total if it has the tiebreaker, and only keeps it while the final has a winner.
- No result or total is posted before the lock. While a pool lasts, its history is only ever added to. Each posting, which is a change to a result or the total, records the account that made it and when.
- No account takes a name that another has. Which spellings count as one name is only tested.
- No person, team or pool is given a new name with a character that changes the direction of text. Which characters those are is only tested.

**For what the server accepts, saves and sends** (the claims on the functions in src/):
- A bracket is saved or withdrawn exactly when its pool is open and the player's screen is up to date. A save also needs a guess if the pool has the tiebreaker, and can't have one otherwise. It keeps the picks and the guess that were sent, and changes nothing else.
- A pool is locked by hand exactly when it's open, someone has entered, and the organizer's screen is up to date on who has. The deadline's job, given a pool, locks it exactly when it's overdue.
- Starting, editing or deleting a pool changes no other pool. A pool isn't deleted if it has an entrant whom the organizer's screen didn't list.
- A result is posted, corrected or taken back exactly when the pool is locked, the organizer's screen is up to date, and any winner is one of the game's two known teams. The pool then has the corrected results. It keeps its total if the final still has a winner, and otherwise loses it in the same posting.
- A total is posted, corrected or taken back exactly when the pool is locked and has the tiebreaker, its final has a winner, and the organizer's screen is up to date. That changes no result.
- Naming an account is refused exactly when another account has that name and this one doesn't, or when it's a new name that changes the direction of text. It renames nobody else. That joining, inviting and renaming use the name that was typed is only tested.
- A pool's screens are sent its own teams, points and tiebreaker, and the results and total of its latest posting. The history lists every posting, with its time.
- Once a pool is locked, the page is sent each entrant once, with the picks and the guess that they saved. Before that it's sent none.
- The list of pools has every pool. A pool has a favorite exactly when it's locked and has brackets. No team is picked as champion by more of the pool's saved brackets than a favorite is, and every team that's level with one is a favorite too, in the order of the draw. Both numbers in "picked by 3 of 5" are exact. Putting those into the card's words is only tested.

**For sealed brackets** (src/access.stet and src/secrecy.stet):
- Only one function can open a saved bracket, which the compiler checks. It gives the bracket that was asked for, to its player at any time, and to others exactly when the pool is locked.
- Until the lock, what's in a bracket makes no difference to what anyone else is told when they view or change pools, brackets or results, even in a refusal. Nor does it affect anything else that they save.

**For the function that brings a player's screen up to date** with the server (site/src/picking.stet). That the picker calls it at each change, and shows its answer, is only tested, as is what counts as an unsaved change.
- It never gives a screen an unsaved change that it didn't have, and leaves one that has none with the saved picks.
- Once a screen's picks and guess match the saved ones, with no save or withdrawal on its way, no later news from the server makes them unsaved.
- While the draw stays the same, it keeps an unsaved change. If the draw is different, it leaves no picks but the saved ones, and keeps a guess that was typed and isn't saved.

**For the code that works out the standings** from a pool's brackets, results and total (share/). An outcome here includes the total, which is any from 0 to 999 until one is posted. Without the tiebreaker, everyone counts as having the same guess.
- Each player has one row, in order of points. Their points are those of their correct picks, and each round is worth more than the last.
- A player's place is one more than the number of players ahead. One player has a better place than another exactly when they have more points, or as many and a guess that's nearer the posted total.
- A player's best possible score is the most that any remaining outcome gives them.
- A player is marked eliminated exactly when no remaining outcome puts them first or tied for first, and has clinched at least a share exactly when every one does.
- They "have won" exactly when every remaining outcome leaves them alone in first. If they have neither clinched nor been eliminated, they "can still win" exactly when some outcome leaves them alone in first, and otherwise can only tie.
- A player has no way to finish first without each result that they're said to need. Any other result that they need follows from those and the results so far.
- A player in the running is told that they need a range of totals exactly when some possible total would eliminate them. The range has just the totals that wouldn't. Each of their ways to finish first has just the totals that put them first or tied in it.
- Their needs are called enough exactly when meeting them all assures a share of first. They're told that other games matter too exactly when the games could meet those needs and still keep them from first, whatever the total.
- If a player in the running needs no game's result, the next game can't eliminate them.
- The winners count as decided exactly when all seven games are played and no possible total changes who is first.
- Changing a game's winner takes away the old winner's later wins, and leaves every other game alone.

### Where the proofs stop
- They take the word of Stet's libraries for the store, for who is calling and for the time. A call that the app accepts can still fail there, as on a full disk.
- They say nothing of a call that panics, or of how long one takes.
- The proof about sealed brackets covers the calls that src/secrecy.stet lists, which leaves out those that manage accounts, and the deadline's job. test/secrecy.sh checks that it names every other export. Code outside that proof could tell whether two saved brackets are the same. Whoever can read the server's disk can read the brackets.
- The rules are about this build's changes. An earlier build may have edited a pool after a bracket was saved, let two accounts share a name, or saved a name that changes the direction of text.
- What's proved of the standings holds for the results as they stand. A correction can undo a clinch or an elimination.
- The server's claims end at its replies, and those in share/ begin at their arguments. The page joins the two, so that link in "a correction rescores everyone" is only tested.

## What's checked as it runs

- That only an organizer sets someone else's name is checked at every change, and isn't proved.
- A new release checks that each bracket already saved is filed under its owner. The other rules cover only new changes.

## What's only tested

- That the page passes the right brackets and results to the proved code, and shows its answers in the right words, after a correction too. That includes whom the banner names, when it says "on the tiebreaker", and whom a way to finish first is shared with.
- That no route at all hints at a sealed bracket, including those for accounts and any that are added. A test changes one player's picks, or their guess, and compares what an admin, a rival and a visitor are sent. Another does the same for email addresses.
- That an impossible bracket is refused, as is a guess or a total that isn't a whole number from 0 to 999, and that the deadline's job runs on time.
- When a pool may be started, edited or deleted, beyond the rules above, that an edit saves what was typed, and that the forms warn of the freeze and show it.
- That the picker keeps a player's latest picks and guess, only calls them saved when they are, and says when a new draw has cleared them, and that the lock's dialog warns of those that aren't saved. Tests draw steps on two devices, and edits of the draw, and compare each pick with the name that was pressed.
- That the edit form shows each team, and the deadline, that another organizer has changed.
- That an invited or disabled account holds its name, that a withdrawn invitation frees it, and that an admin from the settings gets the first that's free.
- That a card words its favorites rightly, names none if more than three are level, and keeps up without a reload.
- That long favorites wrap on a phone, that the notice of cleared picks comes into view, and that the total's form covers no game or champion, and is in view at 1280 by 800. These need `--browser`.
- What else the list of pools shows, the names beside the brackets and in the history, what each item in the history says that it changed, and that a dialog warns of taking back the total.
- That a pool from before the tiebreaker opens as one without it. test/before_tiebreaker/ has a store that the earlier build wrote.
- That a saved name which changes the direction of text blocks nothing. test/before_direction_check/ has a store with such names.
- Which game feeds which in the draw, the counts of outcomes and ways to win, and that no need is already settled. These and the whole table of standings are compared with a separate, slow model, which tries each of the 1,000 totals where there are guesses.
- People acting at once. A save is raced with the lock and with the deadline, a first entry with the lock and with an edit, postings of results and totals with each other, and a rename with another, an invitation and a join. `stet test --thorough` runs each about 200 times, with varied delays and orders.
- Stale screens, lost replies, crashes, restarts and accounts.

## Reading the code

NOTES.md has the rules in plain words. share/ has the tournament's logic: start at bracket.stet, and go on to outcomes, tiebreaker, forecast and needs. Their lemmas are in share/proofs/, and favorites.stet does the counting for a pool's card. src/ is the server, whose data is in state.stet, and site/ is the page. No score is saved. Once a pool is locked, the page works everything out from its brackets, results and total.

The page uses Stet's look, data_table, dialog, toasts, avatar, relative_time and icons. It leaves out these parts:
- **tabs,** since a pool's sections are links with addresses of their own.
- **sortable,** since the draw is typed straight into its four games, and teams can't change once brackets are in.
- **menus** and **tooltips,** since an organizer has just three buttons, each with its name on it.

## Putting it online
Stet's pages are experimental.

For a hosting service, run `stet release --verify --target x86_64-linux-gnu` and then `stet deploy docker`, which adds a Dockerfile and out/backup. Ship everything in out/, and give it these settings. `stet doc DEPLOY BACKUPS` has the rest.
- HOST=0.0.0.0 serves other machines, and PORT is 8080 by default. HOSTS lists the names that people call it by, separated by commas, such as notes.example.com or a router's nas.lan or nas.fritz.box. The server refuses any other, apart from an address or a local name such as localhost.
- STET_BEHIND_PROXY=https says that a proxy in front of it handles TLS. With no proxy, as on a local network, set it to `none`. Passwords and cookies then travel unencrypted.
- DATA is the folder that it saves in, which has to be on a disk that lasts. After the first start, set DATA_THERE=1, so that it won't start empty if that disk is missing. Back it up with `out/backup --from FOLDER --to NEW_FOLDER`, and never with cp.
- ADMIN_EMAIL and ADMIN_PASSWORD add an admin. Use an address that's yours, since its mail can reset the password. If no admin can sign in, a new address adds another.
- SMTP is the mail relay's HOST:PORT, and SMTP_LOGIN is user:password@HOST if it needs a login. MAIL_FROM is the sender's address, and SITE_URL is where a mail's links lead.
