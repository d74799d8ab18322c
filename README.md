# Backgammon Café

A café's match book. Regulars play matches to a set number of points, enter each game with its doubles, and confirm each other's entries. One player can keep the score all evening, and the other confirm it afterwards with one press. The app keeps the score, bars doubling in the Crawford game, ranks players by matches won, and shows who profits from accepting or refusing a double. The owner settles disputes. The match book's search finds a match by its players' names, and for those players and the owner, by the reasons that were given in it. The book can also list one player's matches. NOTES.md has the rules.

## Starting it
It's written in Stet, and its tests and `stet run` need Node 22.15 or later.

    ADMIN_EMAIL=you@example.com ADMIN_PASSWORD=a-long-password stet run --watch

Open http://127.0.0.1:8081. Those two settings add the owner, and the server also starts without them. Regulars join with a code that's mailed to them, which `stet run` prints. The owner gives out roles under People, and any owner can demote or disable another.

    stet prove              # proves the claims
    stet test --scripts     # runs the tests, many of which need Chromium, and opens the built app
    stet accept             # records the saved types, after they change
    stet release            # writes the server, with the page in it, to out/

## What's proved
The proofs are about the server and the rules in share/. These limits apply to them all:
- None covers the page, apart from one under Decisions.
- They take Stet's word for its store and for who is signed in. A person here means an account, and someone may have two.
- They say what a call does if it returns. That a request is accepted when it should be is only tested, except where a rule below says "accepted exactly when".

**Scoring,** for every game and score sheet:
- A game is worth its stake, and a gammon twice that. A refused double pays the stake from before the offer.
- A game can be added exactly when the match isn't over and the game isn't a doubled Crawford game. Its points go to its winner alone, and a match never has two winners.
- The Crawford game is the one after someone first comes within a point of winning. It's never skipped, and there's never a second.
- The gain from accepting is the game's result, less the result of refusing the first double faced. Neither counts points beyond the end of the match. A game that was won shows a gain. One that was lost shows a loss, or 0 if refusing would have lost the match too.

**The ranking and the figures for doubles,** for any saved matches:
- A player's wins, losses, games and figures for doubles are the totals over all their matches that aren't called off. A game that's waiting, disputed or taken back is in none of them.
- In any game, each double that one player offered, the other accepted or refused, and what one collected, the other paid.
- The ranking lists each person who has a name and a game that counts, once, with their own record, and nobody else. It's in order of wins, and a place is one more than the number of players with more. The sort puts fewer losses first in a tie.
- A player's screen is sent that same record. The place shown there, and its lists of rivals, games and matches, are only tested.

**Every change that the server can save:**
- Waiting games keep their order, and count in that order, once each. A game counts only when the opponent confirms just what was entered, or an owner who isn't playing confirms or corrects it. A disputed game never counts together with another.
- Only a match's players enter games, each in their own name. A player can replace or withdraw only their own, and can't alter or discard the opponent's.
- Only the opponent can dispute a game. The dispute stays with the game until that counts, goes or is replaced with a different one.
- Only an owner who isn't playing can take back a game, and then only the last, while none is waiting.
- Only an owner who isn't playing can call off a match that has a game in it. Nor can a player call one off once their opponent has entered, confirmed or disputed a game in it, whatever became of that game. In an old match, that covers only what's been done since the app began to keep track.
- A match that's called off never changes again, and no match changes its players or length.
- Each change adds one line to that match's history. No other line is added, and none is edited or removed.
- The line says truly who did what, to which game, and when. It lists just the waiting games that were withdrawn, thrown out or called off, and says how many moved up.
- A dispute or a ruling has a reason, and no other line does. That it's the one that was typed is only tested.

These are checked again as each change is saved. They say nothing of what an earlier release saved.

**Decisions:**
- Each change gives a match its next revision number. A request names the revision that it's about, and can't change a match that has moved on from that. A new kind of request is held to this too, if it saves through history.save.
- If Confirm works, it counts just the games that the page was sent at that revision, up to the chosen one, and sending it again fails. The page is sent the right score sheet, with each side's own name.
- It isn't proved that the person saw those games, since the page refreshes by itself. No screen can send Confirm without first checking whether the match has changed. That the check gives the right answer, and that the games are drawn, are only tested.
- Starting a match saves the opponent and the length that were asked for. An entry, a replacement or a correction saves the game that was sent.
- Disputing, replacing, withdrawing or throwing out a game never changes the score.
- An entry, a replacement, a withdrawal, a confirmation or a player's calling off is accepted exactly when it's allowed and names the match's present revision. The first three also have to leave a match that would be legal if every waiting game counted, and a disputed game's replacement has to differ in its doubles, winner or ending. That a refusal names the right game is only tested.
- After a correction or a throwing out, the later games go on waiting as they were, up to the first that has become impossible. That the owner is shown the same games beforehand is only tested.

**The match book's search,** for any saved matches:
- It finds a match exactly when that passes the State filter, is the chosen player's if there is one, and each word is in a player's name or in a reason that the person may read. So searching reasons never loses a match that the names alone would find.
- With no search or filter, a player's list finds every match of theirs. It never has a row of anyone else's. That the link on their screen opens it is only tested.
- Its count is the number of results, and every row is one of them.
- The parts of that rule are only tested: which state a match is in, that both players' names are looked at, and that capitals and accents are ignored. So are the order, that no match is listed twice, that the pages cover every result, and which reason a row shows.

**What's said in a dispute or a ruling:**
- A line of history can be opened by its match's players and the owners, and by nobody else. Apart from the checks as it's saved, just one function opens it, and that goes by who is signed in. A match's history is sent with only the lines that the person may open.
- What a line says makes no difference to what anyone else is sent when they look at a match, the match book, the desk, the ranking or a player. That includes any search's rows and count.
- A reason is saved only in the history, and the requests that take one write nothing to the log.

The last two cover only the requests that src/privacy.stet lists. A new one has to be added there, or it could give a reason away. They don't cover how long a reply takes. Any regular can see that a game is disputed, how many changes a match has had, and when and by whom each waiting game was entered.

**Roles:** only an owner can set anyone's role, apart from the owner whom the settings add.

## What's checked as it runs
- Whenever a game is made, received or read back: players take turns with the cube, up to 64, and a refused double is won by whoever offered it.
- Whenever a match is made, changed or read back: its counted games, followed by its waiting ones, make a legal match.
- On every change: only an owner sets a role, only staff set someone else's name, a new name is legible and isn't like another's, everyone who has a match has a name, and nobody starts more than 100 unfinished matches.

## What's only tested
- Players' rivals and lists, the badges, and that a history is shown whole and in order. src/model.tests compares these, and which actions are accepted, with a paper match book over generated evenings.
- That a waiting game is shown with its own dispute's reason, and that a book from before several games could wait opens with its disputes. src/old_book/ is one that that release saved.
- Which names count as alike or as showing nothing. The known limits give some that get through.
- That no screen or refusal promises an owner's help with a match in which every owner is playing. Unless the match is called off, the function that decides it is proved to say yes exactly when one of the accounts that it's given could rule.
- A search's order, pages and shown reasons, which src/model.tests also compares for players, onlookers and owners, and that a reason in an old book is found.
- That the first press of Confirm is stopped after someone else's change, and the next counts. src/confirming.tests tries generated evenings, with lost replies, ended sessions and other decisions in between.
- That a press on a Confirm which has just appeared or moved counts nothing. src/moving.tests compares that with where Chromium draws each button.
- Rematches, who New match offers for what's typed, and the order of names in a tie.
- Races, lost replies, crashes and restarts.
- That a role takes effect, and ends, at the next request, that nobody changes their own, that an owner is always left, and that removing one lowers the open invitations.
- That only staff can learn an email address.
- Accounts, invitations, and everything on the page.

## Known limits

### Who can be trusted
- Anyone with an email address can join. So someone with two accounts can confirm their own games and top the ranking, and an owner can rule on their own match from a second one. The owner can disable the account and call its matches off, one at a time, or admit only invited people by changing share/joining.stet.
- Staff and owners can disable their own opponent.
- If every owner is playing in a match and one player has left, it can't be finished until another owner is appointed. Nor can it be called off, unless a player may do that alone.
- Until a game is entered, the app can't tell a lost game from a match that was started by mistake, so either player can still call the match off. A winner should enter their game at once.
- In a match that was started before the app kept track of who has acted, only what's been done since stops a player from calling it off.

### Entering, confirming and disputing
- If someone else changes a match after a page has offered Confirm for it, the first press is stopped and asks for another look. But a page that's reloaded starts afresh, and a phone can reload one by itself. So a game that was swapped before a reload counts at the first press.
- Dispute and an owner's rulings are stopped after someone else's change too, but that warning can lapse after ten minutes, or with another decision. A correction counts the game that its own dialog shows.
- A disputed game can't be replaced with the same result. But one that's withdrawn and entered again, or changed and changed back, waits afresh with no dispute, and the desk lists it as not answered yet. The match's history still has the dispute and its reason.
- Replacing an earlier game clears the doubles that the opponent has noted for the next.

### Names
- Some names look like another's, and are still accepted. U+FFFC, U+FFF9 or a hair space can make a second "Ann", and so can a letter from another alphabet, as in "Аnn" with a Cyrillic А. U+FFFC alone is a blank name.
- A right-to-left name garbles the "Entered by" line and the unconfirmed score.

### Scripts and large books
- A script that keeps changing its match holds off a ruling until its account is disabled.
- Only an account's unfinished matches are limited. A script can add finished matches, or lines to a match's history, until it's disabled or the server's memory is full, and nothing is ever deleted.
- A match can have up to 49 waiting games, and the first screen and the desk list them all. So someone who starts their 100 matches with one player can make that player's first screen very long, until an owner calls them off.
- A search reads the history of every match that the person may read and whose names don't hold all the words. So an owner's takes longer as the book grows, or if a script adds lines to it.

## Where things are
- share/ has the rules of backgammon, which the server and the page both use. Start with game.stet and sheet.stet.
- src/ is the server. state.stet has the saved data, match_rules.stet how a match may change, history_rules.stet what its history has to say, and access.stet who may do what.
- share/doubling_spec.stet, and standings_spec.stet, deciding.stet and privacy.stet in src/, are only for proofs. proofs/ keeps the ones that took a long search.
- site/ is the page, which starts in site/src/app.stet.

The page uses Stet's look, data_table, dialog, combobox, menus, toasts, relative_time, avatar and icons. It leaves out tabs, since each section is a screen with its own address, and drafts.Autosave, since a game's form is a row of presses and not fields, so a storage slot keeps it. The waiting games are a list and not a data_table, since a reason and the buttons need a row's whole width on a phone. Stet has no part for charts, so the scoreboard and the bars are drawn here.

## Putting it online
Stet's pages are experimental, and `stet doc KNOWN.pages` lists their known bugs.

For a hosting service, run `stet release --verify --target x86_64-linux-gnu` and then `stet deploy docker`, which adds a Dockerfile and out/backup. Ship everything in out/, and give it these settings. `stet doc DEPLOY BACKUPS` has the rest.
- HOST=0.0.0.0 serves other machines, and PORT is 8080 by default. HOSTS lists the names that people call it by, separated by commas, such as cafe.example.com or a router's nas.lan or nas.fritz.box. The server refuses any other, apart from an address or a local name such as localhost.
- STET_BEHIND_PROXY=https says that a proxy in front of it handles TLS. With no proxy, as on a local network, set it to `none`. Passwords and cookies then travel unencrypted.
- DATA is the folder that it saves in, which has to be on a disk that lasts. After the first start, set DATA_THERE=1, so that it won't start empty if that disk is missing. Back it up with `out/backup --from FOLDER --to NEW_FOLDER`, and never with cp.
- ADMIN_EMAIL and ADMIN_PASSWORD add an owner. Use an address that's yours, since its mail can reset the password. If no owner can sign in, a new address adds another.
- SMTP is the mail relay's HOST:PORT, and SMTP_LOGIN is user:password@HOST if it needs a login. MAIL_FROM is the sender's address, and SITE_URL is where a mail's links lead.
