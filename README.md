# Backgammon Café

This is a web app that keeps a café's backgammon match book. Regulars play matches to a set number of points. One of them enters each game with its doubles, which are offers to double the stake or concede, and it counts once the other confirms it. The owner settles disputes.

The app keeps the score, and bars doubling in the Crawford game, which is the one after someone first comes within a point of winning. It ranks players by matches won, shows who profits from accepting or refusing a double, and finds past matches by a name or by what was said in a dispute. NOTES.md has the rules.

## Trying it
The app is written in Stet, and needs Node 22.15 or later to run this way. Start the server from this folder, and wait for it to print `ready 8080`.

    ADMIN_EMAIL=you@example.com ADMIN_PASSWORD=a-long-password stet run

Those two settings add the owner, and the server also starts without them. It saves the book in data/, and prints its mail in the terminal instead of sending it.

1. Open http://127.0.0.1:8080, and press **Create an account**. Enter `ann@example.com`, `Ann` and `a-long-password`, and press **Join**.
2. The terminal prints a code, which looks like `9k75-wcp5-h99t`, under "Your code to join". Enter it, and press **Join** again.
3. Open the same address in a private window, and join in the same way as `Bo`, with `bo@example.com`.
4. In Ann's window, press **New match**, and type `Bo` as the opponent. Leave the points at 5, and press **Start the match**.
5. Press **Bo doubles to 2**, **Ann accepts**, **Ann won** and **Enter the game**. The score is still 0–0, since the game is waiting for Bo.
6. In Bo's window, the game appears under "Is this right?". Press **Confirm**. Ann's window now shows a score of 2–0.
7. Press **Doubles** in either window. Ann's gain from accepting is +3, since she won 2 points where refusing would have cost her 1.

To be the owner, sign in with the address and password from the command. The owner's desk is under **Disputes**. The owner gives out roles under **People**, in the account's menu, and any owner can demote or disable another.

## What's proved, and what's only tested
Stet's prover shows that a rule holds for every input, where a test only tries some. The proofs cover the server and the rules in share/, and just one covers the page. They take Stet's word for its store and for who is signed in, so a person here means an account. They say what a call does if it returns. Those about changes say nothing of what an earlier release saved.

### Proved
- **Games are scored correctly.** A gammon is worth twice the stake, and a refused double pays the stake from before the offer. Doubling is barred in the Crawford game and no other, and no game follows the end of a match. A gain from accepting is worked out as NOTES.md says.
- **The ranking adds up.** Each player's wins, losses and figures for doubles are the totals of their games that count, leaving out matches that were called off. It lists everyone who has a name and such a game, once, in order of wins.
- **A game counts only once it's confirmed.** Either the opponent confirms just what was entered, or an owner who isn't playing confirms or corrects it. Games count in order, once each.
- **A player can't alter or discard the opponent's game,** or replace a disputed game with the same result. Nor can they call off a match that has a game in it, or one in which the app has recorded the opponent as entering, confirming or disputing a game. Only an owner who isn't playing can take back a game that counts.
- **A request can't change a match that has moved on** from the version that it names. Confirm counts just the games that the page was sent at that version, up to the chosen one. No screen sends it without first checking whether the match has changed.
- **A player's allowed request is accepted.** That goes for entering, replacing, withdrawing and confirming a game, and for a player's calling off, so long as the request names the present version and leaves a legal match.
- **The history is true.** Each change adds one line that says who did what, to which game, and when. No other line is added, and none is edited or removed.
- **The reason for a dispute or a ruling is private** to the match's players and the owners. It makes no difference to what anyone else is sent about a match, the book, the desk, the ranking or a player. It's saved only in the history, and the requests that take one write nothing to the log.
- **A search finds just the matches that fit,** by their players' names and the reasons that the person may read, and its count is right. With no search or filter, a player's list finds all of their matches and nobody else's.
- **Only an owner sets a role,** apart from the owner whom the settings add.

The proof of privacy covers only the requests that src/privacy.stet lists, and not how long a reply takes. Any regular can see that a game is disputed, how many changes a match has had, and when and by whom each waiting game was entered. `stet prove --list-claims` lists every claim in full.

### Checked as it runs
- Whenever a game or a match is made, received or read back, the server checks that the players took turns with the cube, up to 64, and that a refused double was won by whoever offered it. It also checks that a match's counted and waiting games together make a legal match.
- On every change, it checks that only staff set someone else's name, that everyone who has a match has a name, and that nobody starts more than 100 unfinished matches. It checks a new name against the rules in NOTES.md, and checks the proved rules on changes again.

### Only tested
- The rest of the page is only tested. That includes whether Confirm's check gives the right answer, that the games are drawn, and that a Confirm which has just moved counts nothing. The page refreshes by itself, so it isn't proved that the person saw the games.
- It's only tested that any other request is accepted when it should be, that a refusal names the right game, that the saved reason is the one that was typed, and that the owner is shown which games a ruling will take with it.
- The parts of a search are only tested: a match's state, which names are looked at, ignoring capitals and accents, the order, the pages, the reason that a row shows, and that no match is listed twice.
- The tests also cover a player's place, rivals and lists on their own screen, the order of names in a tie, the badges, rematches, and that a history and each dispute's reason are shown in the right place. src/model.tests compares most of these with a paper match book, over generated evenings.
- They cover accounts, invitations, when a role takes effect, that an owner is always left, and that only staff can learn an email address. They also cover which names count as alike, and that no screen promises an owner's help when every owner is playing.
- They try races, lost replies, crashes and restarts, and open src/old_book/, which an earlier release saved.

## Known limits

### Who can be trusted
- Anyone with an email address can join. So someone with two accounts can confirm their own games and top the ranking, and an owner can rule on their own match from a second one. The owner can disable the account and call its matches off, one at a time, or admit only invited people by changing share/joining.stet.
- Staff and owners can disable their own opponent.
- If every owner is playing in a match and one player has left, it can't be finished until another owner is appointed. Nor can it be called off, unless a player may do that alone.
- Until a game is entered, the app can't tell a lost game from a match that was started by mistake, so either player can still call the match off. A winner should enter their game at once.
- In a match that was started before the app kept track of who has acted, only what's been done since stops a player from calling it off.

### Entering, confirming and disputing
- If someone else changes a match after a page has offered Confirm for it, the first press is stopped and asks for another look. But a page that's reloaded starts afresh, and a phone can reload one by itself. So a game that was swapped before a reload counts at the first press.
- Dispute and an owner's rulings are stopped after someone else's change too, but that warning can lapse after ten minutes, or with another decision. A correction counts the game that its own dialog shows.
- A disputed game can't be replaced with the same result. But one that's withdrawn and entered again, or changed and changed back, waits afresh with no dispute, and the desk lists it as not answered yet. The match's history still has the dispute and its reason.
- Replacing an earlier game clears the doubles that the opponent has noted for the next.

### Names
- Some names look like another's, and are still accepted. U+FFFC, U+FFF9 or a hair space can make a second "Ann", and so can a letter from another alphabet, as in "Аnn" with a Cyrillic А. U+FFFC alone is a blank name.
- A right-to-left name garbles the "Entered by" line and the unconfirmed score.

### Scripts and large books
- A script that keeps changing its match holds off a ruling until its account is disabled.
- Only an account's unfinished matches are limited. A script can add finished matches, or lines to a match's history, until it's disabled or the server's memory is full, and nothing is ever deleted.
- A match can have up to 49 waiting games, and the first screen and the desk list them all. So someone who starts their 100 matches with one player can make that player's first screen very long, until an owner calls them off.
- A search reads the history of every match that the person may read and whose names don't hold all the words. So an owner's takes longer as the book grows, or if a script adds lines to it.

## Working on it
AGENTS.md has the rules for changing the code.

    stet run --watch        # serves the app at http://127.0.0.1:8081, and follows each edit
    stet prove              # proves the claims
    stet test --scripts     # runs the tests, many of which need Chromium, and opens the built app
    stet accept             # records the saved types, after they change
    stet release            # writes the server, with the page in it, to out/

- share/ has the rules of backgammon, which the server and the page both use. Start with game.stet and sheet.stet.
- src/ is the server. state.stet has the saved data, match_rules.stet says how a match may change, history_rules.stet what its history has to say, and access.stet who may do what.
- site/ is the page, which starts in site/src/app.stet. Its confirming.stet says when a press of Confirm counts.
- The `.tests` files are named for their subjects, and those for the page are in src/ too.
- The `_spec` files, deciding.stet and privacy.stet are only for proofs. proofs/ keeps the ones that took a long search.

The page uses Stet's look, data_table, dialog, combobox, menus, toasts, relative_time, avatar and icons. It leaves out tabs, since each section is a screen with its own address, and drafts.Autosave, since a game's form is a row of presses and not fields, so a storage slot keeps it. The waiting games are a list and not a data_table, since a reason and the buttons need a row's whole width on a phone. Stet has no part for charts, so the scoreboard and the bars are drawn here.

## Putting it online
Stet's pages are experimental, and have been tried mostly in Chromium.

For a hosting service, run `stet release --verify --target x86_64-linux-gnu` and then `stet deploy docker`, which adds a Dockerfile and out/backup. Ship everything in out/, and give it these settings.
- HOST=0.0.0.0 serves other machines, and PORT is 8080 by default. HOSTS lists the names that people call it by, separated by commas, such as cafe.example.com or a router's nas.lan or nas.fritz.box. The server refuses any other, apart from an address or a local name such as localhost.
- STET_BEHIND_PROXY=https says that a proxy in front of it handles TLS. With no proxy, as on a local network, set it to `none`. Passwords and cookies then travel unencrypted.
- DATA is the folder that it saves in, which has to be on a disk that lasts. After the first start, set DATA_THERE=1, so that it won't start empty if that disk is missing. Back it up with `out/backup --from FOLDER --to NEW_FOLDER`, and never with cp.
- ADMIN_EMAIL and ADMIN_PASSWORD add an owner. Use an address that's yours, since its mail can reset the password. If no owner can sign in, a new address adds another.
- SMTP is the mail relay's HOST:PORT, and SMTP_LOGIN is user:password@HOST if it needs a login. MAIL_FROM is the sender's address, and SITE_URL is where a mail's links lead.
