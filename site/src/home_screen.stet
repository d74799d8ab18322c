// The first screen, which has the user's own matches.
import ../../src/matches
import ./new_match { NewMatchButton }
import ./shell { Shell }

view HomeScreen() at "/" in Shell {
  live mine = await Server.matches.mine()

  <header>
    <h1>"Your matches"</h1>
    <NewMatchButton/>
  </header>
  <ul class="list">
    for card in @mine key card.version.id {
      <li>"{card.white.name} v {card.black.name}, to {card.sheet.length}"</li>
    }
  </ul>
}
