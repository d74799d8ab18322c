# Notes

## Open questions about the spec
None.

## Rules that must always hold

### Scoring
- A game is worth its stake, which begins at 1 and doubles with each accepted double. A gammon is worth twice that.
- A refused double pays the stake from before the offer, to the player who offered it. It's never a gammon.
- Either player may double first. After that, only the player who accepted the last double may offer the next.
- Nobody doubles in the one game after someone first comes within a point of winning (the Crawford game), which in a match to 1 is the only game. Doubling is allowed in every other.
- The first player to reach the match's points wins it, and no game is added after that.
- A match's counted games, followed by its waiting ones, always make a legal match.

### Ranking
- A player's wins, losses and figures for doubles cover every game of theirs that counts, once, and no other. That takes in unfinished matches and a disabled player's, and leaves out any that's called off.
- The gain from accepting compares a game's result with refusing the first double that the player faced in it. Each of the two counts only up to the points that its winner still needed, at the score before that game. So a game that was won always shows a gain, and one that was lost never does.
- Everyone who has a match has a name, and is ranked once if they have a game that counts.

### Confirming and settling
- A game counts only once the opponent or an owner who isn't playing confirms or corrects it, and just as they saw it then. It counts once, and after all before it. Until then it's in no score, ranking or figure.
- Nobody confirms a game that they entered, and only a match's two players enter its games.
- On an open page, a match that someone else has changed since Confirm was first offered, even by entering another game, counts nothing until a press of Confirm in it has been stopped and asked for another look. Neither time nor anything else that the person does uses up that warning, and a double click or tap is one press. Once they've confirmed every waiting game, the next is a first offer again. Their own change stops nothing if they make it beside the Confirm that they then press, but it does if it's from another tab, or the games have left the screen and come back since.
- A player can never rewrite or discard a game that the opponent entered.
- A disputed game can only be replaced with one whose doubles, winner or ending differ, which ends the dispute. Otherwise the refusal says that this is the result that's disputed.
- Only an owner who isn't playing can settle a dispute over the players' heads, or take back a game that counts. In their own match, an owner is a player like any other.
- An owner who isn't playing can call off any match. A player can only call off one that has no game in it, counted or waiting, and in which their opponent has never entered, confirmed or disputed one, whatever became of that game. A match that's called off loses its waiting games, and stays called off.
- A match's players and length never change.
- Everything that's done to a match goes in its history, which is never rewritten. Each line says truly who did what to which game, and when, and there's none for anything else.

### The match book
- A search finds a match when each of its words is in a player's name, or in one of the match's reasons that the person may read. They needn't be in the same place, capitals and accents are ignored, and part of a word will do.
- A search lists each match once, and its count is the number of matches on all its pages.
- A player's list, which "Find the rest in the match book" opens from their screen, says whose it is and has every match of theirs, once, called-off ones too, and nobody else's. The count, pages, State filter and search work within it, and a reload or Reset keeps it. "Show everyone's matches" opens the whole book, with no search or filter.

### Who sees and does what
- **A visitor** sees no match and no name. They can join, sign in or reset their password.
- **A regular** sees everyone's name, every score sheet, the ranking and the figures for doubles. They start their own matches, and in those they enter, replace, withdraw, confirm and dispute games.
- A match's history, with its reasons, is only for its two players and the owners. Nobody else can learn of it from a search's rows, count or pages.
- **Staff** are regulars who can also see email addresses, invite regulars, and disable or enable them, even one whom an owner disabled. They have no say in a match.
- **An owner** can do all that staff can, gives out roles, and confirms, corrects or throws out games in other people's matches.
- Nobody changes their own role or disables themselves, so an owner is always left. A new role applies from the next request.
- When an owner is demoted or disabled, every open invitation becomes a regular's, whoever sent it. An owner can give the role back under People.

## Other rules that a user would notice

### Matches and scores
- A match is to between 1 and 25 points, and the stake stops at 64, as the cube does.
- A player can have up to 100 unfinished matches that they started. Those that others start with them don't count.
- Nobody can start a match with someone who is disabled, or who hasn't accepted their invitation.
- A rematch is to the same number of points. If the two already have a match going, Rematch opens that one.
- There's no triple win. A "backgammon" is entered as a gammon.
- A score can pass the match's length, so a match to 5 can end 8–3. Every figure but a gain uses the whole 8.
- A lost game shows a gain of 0 when refusing would have lost the match too. The doubles screen and a player's screen say so, and show the plain points beside each gain.
- Players who have won as many matches share a place. Among them, whoever has lost fewer is listed first.
- A player's screen lists the latest 100 games in which they faced a double. Their totals cover every game.

### Waiting games
- Either player can enter the next game while others wait, even disputed ones. Waiting games keep their order, and a new one is checked as if they all counted. So it can't be doubled if it would be the Crawford game, and none can be entered once they would end the match.
- A game's form is kept on the device as it's filled in, until the player signs out or the match changes. Confirming or disputing a game doesn't clear it.
- One press confirms every waiting game up to a chosen one, and the page begins with all that the person can confirm. It's refused whole if it includes a game that they entered. A disputed game can only be confirmed on its own, when it's first.
- On the first screen and the owner's desk, when anyone's change to the list makes a match's Confirm appear or move in the window, a press on it within one second counts nothing, and asks for another look. Opening the screen isn't such a change. If someone else has also changed that match, the press gets just that warning, with the players' names.
- A player can dispute any waiting game that the opponent entered, and can still confirm it afterwards. Each dispute has its own reason, which stays with its game when that moves up.
- Whoever entered a waiting game can withdraw it, and the later ones move up. The page asks first if there are any. They can also replace it where it stands, and it then waits afresh. Either is refused if it would make a waiting game impossible, and the refusal names the first such game by its present number.
- The match screen lists every waiting game with its number, result, doubles, who entered it, and the score that it would make. The scoreboard keeps the confirmed score, shows as unconfirmed the score if they all count, and warns of the Crawford game when that's the next to be played.
- The first screen and the owner's desk show a match once, with its waiting games. A match is disputed while any of its games is. The desk begins with the match whose game has waited longest.
- The badges count matches. An owner's counts those that are disputed, apart from their own, and a player's those whose first waiting game is the opponent's and undisputed.

### Rulings, reasons and the history
- An owner corrects or throws out only the first waiting game. Later games go on waiting, with their disputes. If the ruling makes one impossible, that game and all after it are thrown out too, and the owner is shown which before deciding.
- Only a match's last game can be taken back, and not while another is waiting. That reopens a finished match.
- When every owner is playing in a match, no screen or refusal about it promises an owner's confirmation, ruling or calling off. The Dispute dialog and a disputed game say that the two players have to agree, unless another owner is appointed. An owner who is disabled, or hasn't accepted their invitation, doesn't count. An open screen follows a change of roles within a few seconds.
- A reason is what a player has to type to dispute a game, or an owner to correct, throw out or take back a game or to call off a match. A search can find it for good, whatever becomes of its game or its match. The app's own wording isn't searched, and nor is the name of an owner who gave a reason.
- A search can be up to 500 bytes long. A row of its results shows the newest reason that the person may read and that holds any of the words, even one that's in a name too. That's shown whole, with the present name of whoever gave it. With no such reason, or an empty search, the row shows none.
- A line of history gives each game the number that it had then. It spells out each game that was withdrawn, was thrown out, or went with a ruling or a calling off, and says which games moved up. Lines from before several games could wait give only the number.

### Names
README.md's known limits give the characters that get past the first two of these.
- Anyone can change their own name. It's refused if it differs from another's only in capitals, the kind or number of spaces round its words, characters that Unicode says to ignore, or the form of a letter, such as a wide "Ａ".
- A name needs more than spaces and such ignored characters, and can't hold a control character or a mark that changes the text's direction.
- Under New match, spaces before or after what's typed, and how many stand between words in that or in a name, make no difference to who is offered or can be chosen.
