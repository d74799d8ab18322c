# Backgammon Café

A café's match book. Regulars play matches to a set number of points, enter each game with its doubles, and confirm each other's entries. The app keeps the score, bars doubling in the Crawford game, ranks players by matches won, and shows who profits from accepting or refusing a double. The owner settles disputes. NOTES.md has the rules, and the questions that the spec left open.

## Starting it
It's written in Stet, and its tests and `stet run` need Node 22.15 or later.

    ADMIN_EMAIL=you@example.com ADMIN_PASSWORD=a-long-password stet run --watch

Open http://127.0.0.1:8081. Those two settings add the owner, and the server also starts without them. Regulars join with a code that's mailed to them, which `stet run` prints. The owner gives out roles under People, and any owner can demote or disable another.

Anyone with an email address can join, so someone with two accounts could confirm their own games. The owner can call those matches off and disable the account, or admit only invited people by changing share/joining.stet.

    stet prove              # proves the claims
    stet test --scripts     # runs the tests, and opens the built app in Chromium
    stet accept             # records the saved types, after they change
    stet release            # writes the server, with the page in it, to out/

## What's proved
About scoring, for every game and score sheet:
- A game is worth its stake, and a gammon twice that. A refused double pays the stake from before the offer.
- A game can be added exactly when the match isn't over and the game isn't a doubled Crawford game. It adds its points to its winner alone, and both players can't win a match.
- The Crawford game is the one after someone first comes within a point. There's never a second, and a player who is one point short has had one or is about to.
- The gain from accepting is the game's result, less the result of refusing the first double faced. It's positive for a game that was won, and negative for one that was lost.
- A player's wins are the matches in which they reached the points, leaving out those called off. The ranking is in order of wins, and a place is one more than the number of players with more.

About every change that the server can save:
- A game counts only when the opponent confirms just what was entered, or an owner who isn't playing confirms or corrects it. That uses the entry up.
- Only a match's players enter games, each in their own name. A player can't alter an entry or discard the opponent's, and only the opponent can dispute it.
- Only an owner who isn't playing takes back a game, or calls off a match that has one. A match that's called off never changes again, and no match changes its players or length.
- Each change adds a line to the match's history, and no line is edited or removed.

One function alone can read a line of history, and it's proved to refuse a caller who is neither a player of that match nor an owner. That each query passes it the real caller is only tested.

## What's only tested
- That players take turns with the cube, up to 64, and that a refused double is won by whoever offered it. These are checked whenever a game is made or received.
- That a decision from an out-of-date screen is refused, and what happens with races, lost replies, crashes and restarts.
- Finding a player's matches, counting their losses, adding up their figures for doubles, and the order among players who tie.
- That others can't learn what was said in a dispute, or anyone's email address.
- Accounts, roles, and everything on the page.

## Where things are
- share/ has the rules of backgammon, which the server and the page both use. Start with game.stet and sheet.stet.
- src/ is the server. state.stet has the saved data, match_rules.stet how a match may change, and access.stet who may do what.
- site/ is the page, which starts in site/src/app.stet.

The page uses Stet's look, data_table, dialog, combobox, menus, toasts, relative_time, avatar and icons. It leaves out tabs, since each section is a screen with its own address. Stet has no part for charts, so the scoreboard and the bars are drawn here.

## Putting it online
Stet's pages are experimental, and `stet doc KNOWN.pages` lists their known bugs.

For a hosting service, run `stet release --verify --target x86_64-linux-gnu` and then `stet deploy docker`, which adds a Dockerfile and out/backup. Ship everything in out/, and give it these settings. `stet doc DEPLOY BACKUPS` has the rest.
- HOST=0.0.0.0 serves other machines, and PORT is 8080 by default. HOSTS lists the names that people call it by, separated by commas, such as cafe.example.com or a router's nas.lan or nas.fritz.box. The server refuses any other, apart from an address or a local name such as localhost.
- STET_BEHIND_PROXY=https says that a proxy in front of it handles TLS. With no proxy, as on a local network, set it to `none`. Passwords and cookies then travel unencrypted.
- DATA is the folder that it saves in, which has to be on a disk that lasts. After the first start, set DATA_THERE=1, so that it won't start empty if that disk is missing. Back it up with `out/backup --from FOLDER --to NEW_FOLDER`, and never with cp.
- ADMIN_EMAIL and ADMIN_PASSWORD add an owner. Use an address that's yours, since its mail can reset the password. If no owner can sign in, a new address adds another.
- SMTP is the mail relay's HOST:PORT, and SMTP_LOGIN is user:password@HOST if it needs a login. MAIL_FROM is the sender's address, and SITE_URL is where a mail's links lead.
