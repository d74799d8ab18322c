# Notes

## Open questions about the spec
None.

## Rules that must always hold

### Scoring
- A game is worth its stake, which begins at 1 and doubles with each accepted double. A gammon is worth twice that.
- A refused double pays the stake from before the offer, to the player who offered it. It's never a gammon.
- Either player may double first. After that, only the player who accepted the last double may offer the next.
- Nobody doubles in the one game after someone first comes within a point of winning (the Crawford game). Doubling is allowed in every other game.
- The first player to reach the match's points wins it, and no game is added after that.
- A match's counted games, followed by its waiting ones, always make a legal match.

### Ranking
- Accepting always shows a gain for a game that was won, and never for one that was lost. Neither result behind a gain counts points beyond the end of the match.
- A player's wins, losses and figures for doubles cover every game of theirs that counts, once, and no other.
- Everyone who has a match has a name, and is ranked once if they have a game that counts.

### Confirming
- A game counts only once the opponent or an owner confirms it. Until then it's in no score, ranking or figure.
- Nobody confirms a game that they entered, and only a match's two players enter its games.
- A game counts only after all before it, once, and just as the opponent or an owner who isn't playing saw it when they confirmed or corrected it.
- On an open page, a game that someone else changed after Confirm was first offered never counts until a press of Confirm in that match has been stopped.
- A player can never rewrite or discard a game that the opponent entered.
- Replacing a disputed game ends its dispute only if the game is different.
- Nobody rules on their own match. There an owner is a player like any other.
- Only an owner who isn't playing can settle a dispute over the players' heads, take back a game that counts, or call off a match that has a game in it.
- Once a player's opponent has entered, confirmed or disputed a game in their match, that player can't call it off, even if the game is withdrawn, thrown out or taken back.
- A match's players and length never change, and a match that's called off stays that way.
- Everything that's done to a match goes in its history, which is never rewritten. Each line says truly who did what to which game, and when, and there's none for anything else.

### Searching the match book
- A search lists each match once, and its count is the number of matches on all its pages.
- A match whose players' names hold every word of a search is found, whoever is searching, unless the list is of another player's matches.
- A player's list in the match book has every match of theirs, once, and nobody else's.

### Who sees and does what
- **A visitor** sees no match and no name. They can join, sign in or reset their password.
- **A regular** sees everyone's name, every score sheet, the ranking and the figures for doubles. They start their own matches, and in those they enter, replace, withdraw, confirm and dispute games.
- A match's history, with what was said in a dispute, is only for its two players and the owners. Nobody else can learn of it from a search's rows, count or pages.
- **Staff** are regulars who can also see email addresses, invite regulars, and disable or enable them, even one whom an owner disabled. They have no say in a match.
- **An owner** can do all that staff can, gives out roles, and confirms, corrects or throws out games in other people's matches.
- Nobody changes their own role or disables themselves, so an owner is always left. A new role applies from the next request.
- Once an owner is demoted or disabled, no open invitation carries a role that they gave.

## Other rules that a user would notice
- A match is to between 1 and 25 points, and the stake stops at 64, as the cube does.
- A player can have up to 100 unfinished matches that they started. Those that others start with them don't count.
- Nobody doubles in a match to 1 point. Both players begin within a point of winning, so its only game is the Crawford game.
- There's no triple win. A "backgammon" is entered as a gammon.
- Either player can enter the next game while others wait, even disputed ones. Waiting games keep their order, and a new one is checked as if they all counted. So it can't be doubled if it would be the Crawford game, and none can be entered once they would end the match.
- A game's form is kept on the device as it's filled in, until the player signs out or the match changes. Confirming or disputing a game doesn't clear it.
- One press confirms every waiting game up to a chosen one, and the page begins with all that the person can confirm. It's refused whole if it includes a game that they entered. A disputed game can only be confirmed on its own, when it's first.
- If someone else has changed a match since the page first offered Confirm for it, even by entering another game, the first press is stopped on every screen, and asks for another look. Neither time nor anything else that the person does uses up that warning, and a double click or tap is one press. Once they've confirmed every waiting game, the next is a first offer again.
- A person's own change stops nothing if they make it beside the Confirm that they then press. If they made it in another tab, or the games have left the screen and come back since, it stops the first press too.
- On the first screen and the owner's desk, when the list changes so that a match's Confirm appears or moves in the window, a press on it within one second counts nothing, and asks for another look. That goes for the person's own changes too. Opening the screen isn't such a change. If someone else has also changed that match, the press gets that warning instead, with the players' names.
- A player can dispute any waiting game that the opponent entered, and can still confirm it afterwards. Each dispute has its own reason, which stays with its game when that moves up.
- Whoever entered a waiting game can withdraw it, and the later ones move up. The page asks first if there are any. They can also replace it where it stands, and it then waits afresh, undisputed. Either is refused if it would make a waiting game impossible, and the refusal names the first such game by its present number.
- Replacing a disputed game with one that has the same doubles, winner and ending is refused, and the refusal says that this is the result that's disputed. An undisputed game can be replaced with the same result.
- An owner corrects or throws out only the first waiting game. Later games go on waiting, with their disputes. If the ruling makes one impossible, that game and all after it are thrown out too, and the owner is shown which before deciding.
- A line of history gives each game the number that it had then. It spells out each game that was withdrawn, was thrown out, or went with a ruling or a calling off, and says which games moved up. Lines from before several games could wait give only the number.
- The match screen lists every waiting game with its number, result, doubles, who entered it, and the score that it would make. The scoreboard keeps the confirmed score, shows as unconfirmed the score if they all count, and warns of the Crawford game when that's the next to be played.
- The first screen and the owner's desk show a match once, with its waiting games. A match is disputed while any of its games is. The desk begins with the match whose game has waited longest.
- The badges count matches. An owner's counts those that are disputed, apart from their own, and a player's those whose first waiting game is the opponent's and undisputed.
- A player can call off a match that has no game in it, counted or waiting, if their opponent has never entered, confirmed or disputed one. An owner who isn't playing can call off any match.
- A rematch is to the same number of points. If the two already have a match going, Rematch opens that one.
- When every owner is playing in a match, no screen or refusal about it promises an owner's confirmation, ruling or calling off. The Dispute dialog and a disputed game say that the two players have to agree, unless another owner is appointed. An owner who is disabled, or hasn't accepted their invitation, doesn't count. An open screen follows a change of roles within a few seconds.
- An owner gives a reason for correcting, throwing out or taking back a game, and for calling off a match.
- Only a match's last game can be taken back, and not while another is waiting. That reopens a finished match.
- A match that's called off counts for nothing, and nor do its games. All its waiting games are dropped.
- Games count toward the figures for doubles as soon as they're confirmed, even if their match isn't over.
- The gain from accepting compares a game's result with refusing the first double that the player faced. Accept at 1 and win 2, and you've gained 3. Lose 2, and it cost 1. Someone who accepts twice in a game is measured once. The plain points won and lost are shown too.
- In a gain, each of the two results counts only up to the points that its winner still needed, at the score before that game. So a lost game shows 0 when refusing would have lost the match too. The doubles screen and a player's screen say so.
- A score can pass the match's length, so a match to 5 can end 8–3. The score sheet, the points in games with an accepted double, and what refusals paid and collected all use the whole 8.
- Players who have won as many matches share a place. Among them, whoever has lost fewer is listed first. A player is ranked once they have a game that counts.
- A search of the match book can be up to 500 bytes long. Each of its words has to be in a player's name, or in one of the match's reasons that the person may read, and they needn't be in the same place. Capitals and accents are ignored, and part of a word will do.
- A reason is what someone typed to dispute, correct, throw out or take back a game, or to call off a match. It can be found for good, whatever becomes of its game or its match. The app's own wording isn't searched, and nor is the name of an owner who gave a reason.
- A row of the match book shows the newest reason that the person may read and that holds any of the words, even one that's in a name too. It's shown whole, with the present name of whoever gave it. With no such reason, or an empty search, the row shows none.
- "Find the rest in the match book", on a player's screen, opens the book with just their matches, called-off ones too, in its usual order. The book says whose they are. The count, pages, State filter and search work within them, and a reload or Reset keeps them. "Show everyone's matches" opens the whole book, with no search or filter.
- A player's screen lists the latest 100 games in which they faced a double. Their totals cover every game.
- Nobody can take a name that differs from another's only in capitals, spacing, hidden characters or the form of a letter, such as a wide "Ａ". Anyone can change their own.
- A name has to show something, and can't hold a control character or a mark that changes the text's direction.
- Under New match, spaces before or after what's typed, and how many stand between words in that or in a name, make no difference to who is offered or can be chosen.
- Nobody can start a match with someone who is disabled, or who hasn't accepted their invitation. A disabled player's matches still count.
- When an owner is demoted or disabled, every open invitation becomes a regular's, whoever sent it, and an owner can give the role back under People. Anyone who has accepted already keeps their role.

### Known limits
- If every owner is playing in a match and one player has left, it can't be finished until another owner is appointed. Nor can it be called off, unless a player may do that alone.
- In a match that was started before the app kept track of who has acted, only what's been done since stops a player from calling it off.
- Anyone with an email address may join. So someone with two accounts can confirm their own games and top the ranking, and an owner can rule on their own match from a second one. Made-up matches have to be called off one at a time.
- Only an account's unfinished matches are limited. A script can add finished matches, or lines to a match's history, until it's disabled or the server's memory is full, and nothing is ever deleted.
- A match can have up to 49 waiting games, and the first screen and the desk list them all. So someone who starts their 100 matches with one player can make that player's first screen very long, until an owner calls them off.
- A search reads the history of every match that the person may read and whose names don't hold all the words. So an owner's takes longer as the book grows, or if a script adds lines to it.
- Only Confirm's warning is kept whatever happens. Dispute and an owner's rulings are stopped after someone else's change too, but that warning can lapse after ten minutes, or with another decision. A correction counts the game that its own dialog shows.
- Letters of different alphabets are different in a name. "Аnn" with a Cyrillic А is accepted beside "Ann", and looks the same.
