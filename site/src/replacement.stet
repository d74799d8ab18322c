// The button with which a player replaces a waiting game that they entered.
import calls { Seen }
import widgets/dialog
import ../../src/cards { MatchCard, WaitingGame }
import ../../src/games
import ./confirming
import ./game_form { Draft, GameForm }
import ./numbering
import ./wording

pub view ReplaceButton(card: MatchCard, waiting: WaitingGame) {
  var is_open = false

  <button class="small" aria-label="Replace game {waiting.number}" on.click={@is_open = true}>
    "Replace"
  </button>
  if @is_open {
    <ReplacementDialog card={card} waiting={waiting} on.close={@is_open = false}/>
  }
}

view ReplacementDialog(card: MatchCard, waiting: WaitingGame, on.close) {
  var draft = Draft.of(waiting.game)

  <dialog.AlertDialog aria-label="Replace this game" class="correction" on.close={on.close()}>
    <header class="row">
      <h2>"Replace game {waiting.number}"</h2>
      <button class="ghost end" on.click={on.close()}>"Cancel"</button>
    </header>
    // allow(unchecked-edit): it's their own game, and the dialog goes if that does.
    <GameForm
      card={card}
      before={numbering.sheet_through(card, waiting.number - 1)}
      submit="Replace the game"
      draft={edit @draft}
      on.finish={
        await confirming.own_change(
          Seen.of(card.version),
          seen => await Server.games.replace(seen, waiting.number, value),
        )
      }
    />
  </dialog.AlertDialog>
}
