// The first screen, which has the user's own matches.
import ../../src/matches
import ./layout { Layout }
import ./new_match { NewMatchButton }

view HomeScreen() at "/" in Layout {
  live mine = await Server.matches.mine()

  <header>
    <h1>"Your matches"</h1>
    <NewMatchButton/>
    <button on.click={Server.sign_out("/")}>"Sign out"</button>
  </header>
  <ul class="list">
    for card in @mine key card.version.id {
      <li>"{card.white.name} v {card.black.name}, to {card.sheet.length}"</li>
    }
  </ul>
}
