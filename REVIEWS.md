# Reviews

Each review tells of the program as it was then. Of the numbered bugs, only 4 and 9 are still open.

## 2027-01-09, at c5d690a

**Tried on the built server:** 5,600 random matches from eight callers at once, whose wins, losses, gains and refusals agreed with a separate model, also after `kill -9`. A search over them gave each of its 1,686 matches once across its pages, in under 100 ms. Visitors and onlookers got no reason, and none was in the log. Impossible game numbers and doubled Crawford games were refused.

**Tried in scenes and in Chromium:** searches in several alphabets and with curly apostrophes, odd pages and filters, screens from 320 to 1280 pixels wide, dialogs left open while a match changes, lost and late replies, hidden tabs, random presses by three people, and removing an owner who has open invitations.

No bug was found in the scoring, the ranking, the search or who may read a reason. Bugs 1 to 3 each count a game that the person hadn't checked, which only an owner can take back, and nobody can if every owner is playing.

### Bugs

**1. After ten minutes, Confirm counts a swapped game at the first press.**
- Input: Ann and Cy each have a match to 7 with Bo, and have each entered a win of 1. Bo opens his first screen, which offers Confirm for both. Ann replaces her game with a gammon at a stake of 4. Eleven minutes later, on the same screen, Bo confirms Cy's game and then Ann's.
- Right answer: the press on Ann's game is stopped. NOTES.md says "If a match has changed since the page first offered Confirm … the first press is stopped", with no time limit. It is stopped after 5 or 9 minutes.
- What it did: the game counted with no warning, and Ann won the match 8–0. Seen in a scene, and in Chromium on the built server. In a scene, the owner's desk does the same.

**2. So it does if the swap comes just after a lost reply.**
- Input: in a match to 7, Ann has entered two wins of 1. Bo, on the match's screen, chooses "game 1" and presses Confirm, and the reply is lost once (`:lost_reply(1)`). 300 ms later Ann replaces game 2 with a gammon at a stake of 4. After 20 seconds Bo presses Confirm again.
- Right answer: that press is stopped, by the same rule. It is if Ann's replacement comes a second after his first press.
- What it did: the game counted with no warning, and Ann won 9–0. The same happens if the lost reply is to Bo's dispute of game 2, and Ann replaces game 1. Seen in scenes.

**3. A press meant for one match confirms another that has just arrived.**
- Input: Bo's first screen, 390 pixels wide, has one game to confirm, which is Ann's win of 1. Cy, who has started a match to 1 with Bo, enters a win. Bo presses where Ann's Confirm was, 100 ms after his screen takes in Cy's game.
- Right answer: Cy's game doesn't count. NOTES.md says that a game counts only "just as the opponent … saw it", and Bo had no time to see it. Anyone can start a match with Bo unasked.
- What it did: Cy's match went above Ann's, with its Confirm on the very same pixels. The press counted it, Cy won the match, and Ann's game went on waiting. Seen in Chromium on the built server, and in scenes at 390 and 1280 pixels.

**4. A hidden character still makes a second "Ann", or a name that shows nothing.**
- Input: while Ann is a regular, others change their names to "Ann" followed by U+FFFC, "Ann" followed by U+FFF9, "Ann" with a hair space (U+200A) before its last letter, and U+FFFC alone.
- Right answer: each is refused. NOTES.md says that nobody can take a name that differs from another's only in spacing or hidden characters, and that a name has to show something.
- What it did: all four were accepted. In Chromium, the list of opponents under New match offers four Anns, of which three look exactly alike and one is a pixel or so wider. The fifth player is a blank on the first screen, and their match is " v Bo" in the match book.

### For the owner to decide
README.md or NOTES.md names each of these, and some you've accepted before. Each was tried, and could hurt someone.
- **A loser can call a match off before the winner enters it.** Ann had chosen "Ann won" in a match to 1, but not yet sent it, and Bo's calling off went through.
- **Staff and owners can disable their own opponent during a match.** A staff member did, and then called off their match, in which nothing had been entered. Staff can also enable someone whom an owner disabled.
- **A second account can confirm its holder's games.** One made-up win was enough to top an empty ranking.
- **"Аnn" with a Cyrillic А is accepted beside "Ann".** So mending bug 4 won't by itself stop someone passing for her.
- **One regular can swamp a first screen and the owner's desk.** With 99 matches of 49 waiting games, each took over 5 seconds to open on a fast computer, and was over 400,000 pixels long at a phone's width. The matches have to be called off one at a time.
- **Doubles that are noted during a game are cleared if the opponent replaces an earlier game,** even with the same result.
- **A search for a name also finds other people's matches.** The owner's search for "Ann", which is what her "Find the rest in the match book" link opens, found Bo v Cy by the reason "That cannot be."

## 2027-01-09, second review, at 52006c2

The code is as it was for the review above, so its bugs stand, and the numbers go on from there.

**Tried on the built server:** a mail relay that's down or refuses some addresses, with a restart meanwhile; restarts with other owner settings; data files that were cut short or damaged, and a second server on the same folder; and changes sent by an owner who was removed halfway through the request. With 20,400 matches of 25 games, the ranking took 0.1 s and the owner's search 0.9 s, and the ranking was the same after a restart.

**Tried in Chromium and in scenes:** joining; sessions that end on an open screen; signing out on a shared device; a script that loads late; typing on as a dialog closes, held keys and double taps; sorting and paging 60 players' figures; the match book on a slow line; picking an opponent; markup in a reason; right-to-left names; and a swapped game followed by each other thing that the opponent might do before Confirm.

No bug was found in the scoring, the figures, the accounts or the saved data. Bugs 5 to 7 are three more ways past NOTES.md's rule that "If a match has changed since the page first offered Confirm … the first press is stopped".

### Bugs

**5. After signing in again, Confirm counts a swapped game at the first press.**
- Input: Ann has entered a win of 1 in a match to 7, and Bo's screen offers Confirm. His session ends, as it does 30 days after he signed in, or when he changes his password on another device. While "Your session has ended" covers the screen, Ann replaces her game with a gammon at a stake of 4. Bo signs in there, and presses Confirm.
- Right answer: the press is stopped. It's the same page, which hasn't been reloaded, and the press is stopped if he was offline or on another screen instead.
- What it did: the game counted with no warning, and Ann won 8–0. Seen in Chromium on the built server, and in scenes on the match's screen, the first screen and the owner's desk.

**6. So it does if the swap comes while Bo is saving something in another match.**
- Input: Bo's first screen offers Confirm for Ann's win of 1 in a match to 7. It also has his match with Cy, in which Cy entered game 1 and Bo game 2. He presses "Withdraw game 2" there, which takes two seconds to arrive (`:late_request(2s)`), and meanwhile Ann replaces her game with a gammon at a stake of 4. Eleven seconds later he presses Confirm on Ann's game.
- Right answer: the press is stopped. Unlike in bug 2, no reply was lost, and he had done nothing in Ann's match.
- What it did: the game counted with no warning, and Ann won 8–0. Seen in a scene.

**7. Disputing one game uses up the warning about another.**
- Input: Ann has entered two wins of 1 in a match to 7. While Bo types his reason in "Dispute game 2", Ann replaces game 1 with a gammon at a stake of 2. He presses "Dispute this game", and is told that "this has changed". The dialog shows only game 2, which is as it was, so he presses again. Then he presses Confirm for game 1.
- Right answer: that first press of Confirm is stopped. It is if he enters, replaces or withdraws a game in between instead.
- What it did: game 1 counted as 4 points. His only warning was the one in the dialog about game 2. Seen in Chromium on the built server, and in a scene.

**8. New match says that a regular doesn't exist if a space follows their name.**
- Input: under New match, type "Bo " as the opponent, as a phone's keyboard does when a suggested word is tapped. Or type "Cy Lee" for someone whose name was saved with two spaces, which the page shows as one.
- Right answer: that player is offered. By NOTES.md, spacing doesn't make a name different.
- What it did: it listed nobody, and said "No regular has that name." With "Bo ", Start the match was refused with "Choose one of the regulars." Seen in Chromium on the built server.

**9. A Hebrew name garbles the line that says who entered a game.** This one is only about looks.
- Input: a player called "דוד" enters a game, and the opponent looks at it a minute later.
- Right answer: "Entered by", the name, and then "1 minute ago".
- What it did: from left to right, it drew "Entered by 1 ·", the name, and then "minute ago". Seen in Chromium on the built server.

### For the owner to decide
Each of these was tried, and could hurt someone. NOTES.md allows them, or can be read to.
- **A player can wipe out a dispute by sending the same result again.** Bo disputed Ann's gammon, and she replaced it with the very same game. The owner's badge went to 0, and the desk said "All is peaceful" and listed the game under "Not answered yet", with no sign of Bo's reason. One press of Confirm there counted it.
- **A script can hold off a ruling.** While Ann's script replaced her game once a second, eight presses of the owner's "Call off the match" were all refused, since the match had changed. The owner would have to disable her first.
- **A reload forgets what Confirm was first offered for.** Ann swapped a win of 1 for one of 8, Bo's page was reloaded, and his first press counted it. A phone can reload a tab by itself.
- **A slow double tap confirms two matches.** On the first screen, the next match's Confirm moves to where the first one's was. Taps 0.6 seconds apart counted both games, and taps 0.3 seconds apart only one. Whoever mends bug 3 should try this too.
- **The only owner's own match can be stuck for good.** Once Bo had disputed the owner's win, nobody could settle it or call it off. But an owner can invite another address of their own as an owner, and one such account confirmed its holder's win.
- **One regular can add to a history without limit.** A script added 100,000 lines to one match in under 20 seconds. Its history was then 18 MB, and the owner's screen for it took 7 seconds to open on a fast computer.
