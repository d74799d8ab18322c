# Reviews

## 2027-01-09, at c5d690a

**Tried on the built server:** 5,600 random matches from eight callers at once, whose wins, losses, gains and refusals agreed with a separate model, also after `kill -9`. A search over them gave each of its 1,686 matches once across its pages, in under 100 ms. Visitors and onlookers got no reason, and none was in the log. Impossible game numbers and doubled Crawford games were refused.

**Tried in scenes and in Chromium:** searches in several alphabets and with curly apostrophes, odd pages and filters, screens from 320 to 1280 pixels wide, dialogs left open while a match changes, lost and late replies, hidden tabs, random presses by three people, and removing an owner who has open invitations.

No bug was found in the scoring, the ranking, the search or who may read a reason. Bugs 1 to 3 each count a game that the person hadn't checked, which only an owner can take back, and nobody can if every owner is playing.

### Bugs

**1. After ten minutes, Confirm counts a swapped game at the first press.**
- Input: Ann and Cy each have a match to 7 with Bo, and have each entered a win of 1. Bo opens his first screen, which offers Confirm for both. Ann replaces her game with a gammon at a stake of 4. Eleven minutes later, on the same screen, Bo confirms Cy's game and then Ann's.
- Right answer: the press on Ann's game is stopped. NOTES.md says "If a match has changed since the page first offered Confirm … the first press is stopped", with no time limit. It is stopped after 5 or 9 minutes.
- What it did: the game counted with no warning, and Ann won the match 8–0. Seen in a scene, and in Chromium on the built server. In a scene, the owner's desk does the same.

**2. So it does if the swap comes just after a lost reply.**
- Input: in a match to 7, Ann has entered two wins of 1. Bo, on the match's screen, chooses "game 1" and presses Confirm, and the reply is lost once (`:lost_reply(1)`). 300 ms later Ann replaces game 2 with a gammon at a stake of 4. After 20 seconds Bo presses Confirm again.
- Right answer: that press is stopped, by the same rule. It is if Ann's replacement comes a second after his first press.
- What it did: the game counted with no warning, and Ann won 9–0. The same happens if the lost reply is to Bo's dispute of game 2, and Ann replaces game 1. Seen in scenes.

**3. A press meant for one match confirms another that has just arrived.**
- Input: Bo's first screen, 390 pixels wide, has one game to confirm, which is Ann's win of 1. Cy, who has started a match to 1 with Bo, enters a win. Bo presses where Ann's Confirm was, 100 ms after his screen takes in Cy's game.
- Right answer: Cy's game doesn't count. NOTES.md says that a game counts only "just as the opponent … saw it", and Bo had no time to see it. Anyone can start a match with Bo unasked.
- What it did: Cy's match went above Ann's, with its Confirm on the very same pixels. The press counted it, Cy won the match, and Ann's game went on waiting. Seen in Chromium on the built server, and in scenes at 390 and 1280 pixels.

**4. A hidden character still makes a second "Ann", or a name that shows nothing.**
- Input: while Ann is a regular, others change their names to "Ann" followed by U+FFFC, "Ann" followed by U+FFF9, "Ann" with a hair space (U+200A) before its last letter, and U+FFFC alone.
- Right answer: each is refused. NOTES.md says that nobody can take a name that differs from another's only in spacing or hidden characters, and that a name has to show something.
- What it did: all four were accepted. In Chromium, the list of opponents under New match offers four Anns, of which three look exactly alike and one is a pixel or so wider. The fifth player is a blank on the first screen, and their match is " v Bo" in the match book.

### For the owner to decide
README.md or NOTES.md names each of these, and some you've accepted before. Each was tried, and could hurt someone.
- **A loser can call a match off before the winner enters it.** Ann had chosen "Ann won" in a match to 1, but not yet sent it, and Bo's calling off went through.
- **Staff and owners can disable their own opponent during a match.** A staff member did, and then called off their match, in which nothing had been entered. Staff can also enable someone whom an owner disabled.
- **A second account can confirm its holder's games.** One made-up win was enough to top an empty ranking.
- **"Аnn" with a Cyrillic А is accepted beside "Ann".** So mending bug 4 won't by itself stop someone passing for her.
- **One regular can swamp a first screen and the owner's desk.** With 99 matches of 49 waiting games, each took over 5 seconds to open on a fast computer, and was over 400,000 pixels long at a phone's width. The matches have to be called off one at a time.
- **Doubles that are noted during a game are cleared if the opponent replaces an earlier game,** even with the same result.
- **A search for a name also finds other people's matches.** The owner's search for "Ann", which is what her "Find the rest in the match book" link opens, found Bo v Cy by the reason "That cannot be."
