// A game that has been entered and doesn't count yet, with the buttons that decide it.
import calls
import widgets/relative_time { RelativeTime }
import ../../src/cards { MatchCard, WaitingGame }
import ../../src/games
import ./pieces { Checker }
import ./wording

pub view WaitingPanel(card: MatchCard, waiting: WaitingGame) {
  live decision = calls.deciding_on(card.version)

  <div class="waiting stack">
    <div class="result">
      <Checker side={waiting.game.winner}/>
      <div>
        <strong>{wording.result_of(card, waiting.game)}</strong>
        <small>{wording.doubles_in(card, waiting.game)}</small>
      </div>
    </div>
    <p class="consequence">"{wording.consequence(card, waiting.game)}"</p>
    <p class="muted">
      "Entered by {waiting.entered_by.name} "
      <RelativeTime at={waiting.entered_at} is_past={true}/>
      ". It counts once {wording.confirmer(card, waiting)} or the owner confirms it."
    </p>
    <div class="row">
      if card.allowed.has(:confirm) {
        <button class="primary" on.click={await Server.games.confirm(@decision.seen)}>
          "Confirm"
        </button>
      }
      if card.allowed.has(:withdraw) {
        <button on.click={await Server.games.withdraw(@decision.seen)}>"Withdraw it"</button>
      }
    </div>
  </div>
}
