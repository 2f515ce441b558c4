# Office Bracket Pool

This is a web app for an office's prediction pool on an eight-team knockout. Coworkers each fill in a sealed bracket, and an organizer posts the results as the games finish. The app keeps the standings, and tells each player whether they can still finish first, and which results they can't do without.

## Running a pool

You need Stet, and Node 22.15 or later. Start the server from this folder:

    ADMIN_EMAIL=you@example.com ADMIN_PASSWORD=choose-a-password stet run --watch

That makes you the admin, under the name "Admin". ADMIN_EMAIL has to be an address with no account yet, since one that has already joined stays a player. The server also starts without these settings, but nobody can start a pool until there's an admin.

In this example you play against Ann.

1. Open http://127.0.0.1:8081, and sign in with that address and password.
2. Press **New pool**. Name it Spring Cup, and enter the teams Ants, Bees, Cats, Dogs, Eels, Foxes, Goats and Hawks. Press **Open the pool**.
3. Pick Ants, Cats, Eels and Goats in the quarterfinals, Ants and Eels in the semifinals, and Ants in the final. Press **Save bracket**.
4. Open the same address in a private window, and press **Create an account**. Enter ann@example.com, the name Ann and a password, and press **Join**. The server prints the code that it would have mailed, so enter that and press **Join** again.
5. As Ann, open Spring Cup and save the same picks, but with Eels in the final.
6. Back in your own window, reload the page, since a screen that was open as Ann entered would stop your first try, to tell you of the change. Press **Lock entries**, and then **Lock and reveal**. Each of you can now see the other's bracket.
7. Open **Results**, and post wins for Ants, Cats, Eels and Goats by pressing each team and then **Confirm**. Ann's screen says "You can still win", and that "Ants must not win the Final".
8. Post Ants and Eels in the semifinals, and Eels in the final. Under **Standings**, the banner says "Ann wins the pool with 12 points".

To correct a result, press the other team. If you give the final to Ants, the banner changes to "Admin wins the pool with 12 points".

While games remain, a player's name in the standings leads to their bracket and whom they should root for, and **What if?** lets anyone try out results. Once a pool is locked, its card in the list names the office's favorite, which is the team that the most brackets pick to win the final.

The form for a new pool has three more choices:
- **The points** for a correct pick are 1, 2 and 4 by round, as above. They can be 2, 3 and 4, or 1, 3 and 9 instead.
- **The tiebreaker** has each player guess the two finalists' scores added together. An organizer posts that total after the final, and on equal points the nearer guess is ahead.
- **A deadline** locks the pool by itself.

On the **People** screen, admins make others organizers or admins, and can demote or disable each other.

## Limits

- A pool's teams, points and tiebreaker freeze at its first bracket, so check them before you open it.
- Anyone who confirms an address may join, so one person can enter several times, as ann@ and ann+2@, and nobody can strike out a bracket. **Where there's a prize, make it invitation only,** by setting `anyone_may_join` to false in share/joining.stet.
- Two accounts can't take the same name, but lookalikes aren't caught, such as a Cyrillic А for a Latin A, an invisible character, or an accent that's typed apart from its letter. Accounts that already shared a name keep it.
- A new name can't have a hidden character that changes the direction of text, though right-to-left scripts are welcome. A name that was saved before that check stays, and can still turn the words after it backward, as in the winner's banner. A person who has one has to rename themselves, and a team's can't change while its pool has brackets.
- Whoever can read the server's disk can read the sealed brackets.

## What's proved and what's tested

`stet prove` proves the claims in the code, and `stet test` runs the tests. Those that check the layout only run with `--browser`. Below, a bracket includes its guess.

### The three promises in SPEC.md

**Brackets stay hidden until the lock, and can't change afterward.** It's proved that until the lock, what's in a bracket makes no difference to what anyone else is told when they view or change pools, brackets or results. It's also proved that no bracket is added, changed or removed after the lock or the deadline. That the calls for accounts give nothing away is only tested.

**A player is marked eliminated only when no remaining outcome puts them first or tied for first.** It's proved that the code for the standings marks them exactly then, whatever the final's total may turn out to be. That the page shows its answer in the right words is only tested.

**Correcting a result rescores everyone.** It's proved that the server saves the corrected results and sends those to the page, and that points and places follow from the results that the scoring code is given. That the page passes the one to the other is only tested.

### Also proved

- A bracket is saved or withdrawn exactly when its pool is open and the player's screen is up to date, provided that a save has a guess just if the pool has the tiebreaker. It's saved as it was sent, and nobody else can change it, except by deleting its pool before the lock.
- A pool's teams, points and tiebreaker don't change while it holds a bracket, or once it's locked. A lock is never undone.
- Only an organizer or an admin changes a pool, except that it locks at its deadline. They can't lock it, or delete its brackets, without having seen who's in it.
- Results and totals are only posted after the lock, from a screen that's up to date. The history records who posted each and when, and is only ever added to.
- No account takes a name that another has, and no new name changes the direction of text. Which spellings and characters count is only tested.
- The code for the standings is right about each player's best possible score, whether they've clinched or won, and when the winners are decided.
- A player can't finish first without each result that they're said to need, and any other that they need follows from those and the results so far. Their needs are called enough exactly when meeting them assures a share of first.
- The server finds the office's favorite, and its numbers, from the saved brackets of a locked pool.
- The function that brings the picker up to date with the server never makes an unsaved change, keeps one while the draw stays the same, and keeps no unsaved pick under another draw. The picker's use of it is only tested, as is what counts as an unsaved change.

### Only tested

- Everything that the screens say and show is only tested, including whom the banner names, whom a tie is shared with, the forms' warnings and the layout.
- Which game feeds which, the counts of outcomes and ways to win, and that no need is already settled, are compared with a separate, slow model in share/model.tests.
- Tests check that an impossible bracket, guess or total is refused, that an edit or a new name is saved as it was typed, and that the deadline's job runs on time. They also check when a pool may be started, edited or deleted, beyond the rules above.
- Tests cover the accounts, including that only an admin gives out roles, and that players can't see email addresses. That only an organizer sets someone else's name is checked at every change, and isn't proved.
- Tests have people act at once, and try stale screens, lost replies, crashes, restarts and the stores that two earlier builds wrote.

### Where the proofs stop

- They take the word of Stet's libraries for the store, for who is calling and for the time. A call that the app accepts can still fail there, as on a full disk. They say nothing of a call that panics, or of how long one takes.
- The proof about sealed brackets covers the calls that src/secrecy.stet lists, which leaves out those for accounts, and the deadline's job. Code outside it could tell whether two saved brackets are the same.
- They're about this build's changes. An earlier build may have edited a pool after a bracket was saved, or taken a name that this one would refuse. Of what's already saved, a new release only checks that each bracket is filed under its owner.
- What's proved of the standings holds for the results as they stand, so a correction can undo a clinch or an elimination.

## Reading the code

NOTES.md has the rules in plain words.

- **share/** has the tournament's logic. Start at bracket.stet, and go on to outcomes, tiebreaker, forecast, needs and standings. Their lemmas are in share/proofs/.
- **src/** is the server. Its data is in state.stet, along with the rules that every change has to pass. After changing a saved type, run `stet accept`.
- **site/** is the page. No score is saved, so once a pool is locked, the page works everything out from its brackets, results and total.

The tests of a module, and those of the screens for accounts, are beside that module in share/ or src/. The tests of the pools' screens are in **src/screens/**, with a file for each screen or panel. They start from the pools in src/sample_pools.tests. src/old_stores.tests opens the stores in test/, and src/walkthrough.tests follows the example above.

The page uses Stet's look, data_table, dialog, toasts, avatar, relative_time and icons. It leaves out these parts:
- **tabs,** since a pool's sections are links with addresses of their own.
- **sortable,** since the draw is typed straight into its four games, and teams can't change once brackets are in.
- **menus** and **tooltips,** since an organizer has just three buttons, each with its name on it.

## Putting it online
Stet's pages are experimental.

For a hosting service, run `stet release --verify --target x86_64-linux-gnu` and then `stet deploy docker`, which adds a Dockerfile and out/backup. Ship everything in out/, and give it these settings. `stet doc DEPLOY BACKUPS` has the rest.
- HOST=0.0.0.0 serves other machines, and PORT is 8080 by default. HOSTS lists the names that people call it by, separated by commas, such as notes.example.com or a router's nas.lan or nas.fritz.box. The server refuses any other, apart from an address or a local name such as localhost.
- STET_BEHIND_PROXY=https says that a proxy in front of it handles TLS. With no proxy, as on a local network, set it to `none`. Passwords and cookies then travel unencrypted.
- DATA is the folder that it saves in, which has to be on a disk that lasts. After the first start, set DATA_THERE=1, so that it won't start empty if that disk is missing. Back it up with `out/backup --from FOLDER --to NEW_FOLDER`, and never with cp.
- ADMIN_EMAIL and ADMIN_PASSWORD add an admin. Use an address that's yours, since its mail can reset the password, and that has no account yet. If no admin can sign in, a new address adds another.
- SMTP is the mail relay's HOST:PORT, and SMTP_LOGIN is user:password@HOST if it needs a login. MAIL_FROM is the sender's address, and SITE_URL is where a mail's links lead.
