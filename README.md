# Office Bracket Pool

A prediction pool for an eight-team knockout. An organizer enters the teams, coworkers fill in sealed brackets, and the pool locks by hand or at a deadline. As results come in, each player sees their standing, whether they can still finish first, the results that they can't do without, and whom to root for. "What if?" lets them try out the remaining games.

## Starting it

    ADMIN_EMAIL=you@example.com ADMIN_PASSWORD=choose-a-password stet run --watch

Open http://127.0.0.1:8081, sign in with those, and press **New pool**. Coworkers create their own accounts with a mailed code, which `stet run` prints. The server also starts with no settings, but nobody can start a pool until there's an admin.

On the People screen, admins make others organizers or admins, and can demote or disable each other. To allow only invited people, change share/joining.stet.

`stet prove` proves the claims, and `stet test` runs the tests. The tests and `--watch` need Node 22.15 or later. After changing a saved type, run `stet accept`.

## What's proved

For every change that the server can make (src/pool_rules.stet):
- No bracket is added, changed or removed after the lock or the deadline.
- Nobody changes someone else's bracket, except by deleting its whole pool before the lock.
- Only an organizer changes a pool, except that it locks at its deadline.
- A locked pool keeps its lock, its teams and its points, and can only be deleted if nobody entered it.
- No result is posted before the lock, and a pool's history of results is only ever added to.

For the code that works out the standings from a pool's brackets and results (share/):
- A player's points are those of their correct picks, and each round is worth more than the last.
- A player is marked eliminated exactly when no remaining outcome puts them first or tied for first.
- Nobody can finish above a player who has clinched, unless a result is corrected.
- A player has no way to finish first without each result that they're said to need.
- Changing a game's winner takes away the old winner's later wins, and leaves every other game alone.

One function can open a saved bracket, which the compiler checks. It's proved to open someone else's only after the lock.

## What's only tested

- That no reply hints at a sealed bracket. A test changes one player's picks and compares what an admin, a rival and a visitor are sent. It can't make two calls succeed, which are posting a result and resetting a password. Whoever can read the server's disk can read the brackets.
- That a change saves what was asked for, that an impossible bracket is refused, and that a pool does lock at its deadline.
- That the page passes the right brackets and results to the proved code, and shows its answers correctly, after a correction too.
- Places, best possible scores, counts of ways to win, whether a win is outright or a tie, that no needed result is missed, and whether those needed are enough. All but places are compared with a separate, slow model.
- Stale screens, people acting at once, lost replies, crashes, restarts and accounts.

## Reading the code

NOTES.md has the rules in plain words. share/ has the tournament's logic: start at bracket.stet, and go on to outcomes, forecast and needs. src/ is the server, whose data is in state.stet, and site/ is the page. No score is saved. Once a pool is locked, the page works everything out from its brackets and results.

The page uses Stet's look, data_table, dialog, toasts, avatar, relative_time and icons. It leaves out these parts:
- **tabs,** since a pool's sections are links with addresses of their own.
- **sortable,** since the draw is typed straight into its four games, and teams can't be moved once brackets are in.
- **menus** and **tooltips,** since an organizer has just three buttons, each with its name on it.

## Putting it online
Stet's pages are experimental.

For a hosting service, run `stet release --verify --target x86_64-linux-gnu` and then `stet deploy docker`, which adds a Dockerfile and out/backup. Ship everything in out/, and give it these settings. `stet doc DEPLOY BACKUPS` has the rest.
- HOST=0.0.0.0 serves other machines, and PORT is 8080 by default. HOSTS lists the names that people call it by, separated by commas, such as notes.example.com or a router's nas.lan or nas.fritz.box. The server refuses any other, apart from an address or a local name such as localhost.
- STET_BEHIND_PROXY=https says that a proxy in front of it handles TLS. With no proxy, as on a local network, set it to `none`. Passwords and cookies then travel unencrypted.
- DATA is the folder that it saves in, which has to be on a disk that lasts. After the first start, set DATA_THERE=1, so that it won't start empty if that disk is missing. Back it up with `out/backup --from FOLDER --to NEW_FOLDER`, and never with cp.
- ADMIN_EMAIL and ADMIN_PASSWORD add an admin. Use an address that's yours, since its mail can reset the password. If no admin can sign in, a new address adds another.
- SMTP is the mail relay's HOST:PORT, and SMTP_LOGIN is user:password@HOST if it needs a login. MAIL_FROM is the sender's address, and SITE_URL is where a mail's links lead.
