// The buttons with which an owner overrules the players.
import calls { Seen }
import widgets/dialog
import ../../share/game { Game }
import ../../share/sheet { Sheet }
import ../../src/cards { MatchCard, Version, WaitingGame }
import ../../src/matches
import ../../src/rulings
import ./confirming
import ./game_form { Draft, GameForm }
import ./numbering
import ./reason_button { ReasonButton, ReasonField, checked_reason }
import ./wording

// Only the first waiting game ever has these.
pub view GameRulings(card: MatchCard, waiting: WaitingGame, seen: Seen<Version>) {
  var is_correcting = false

  if waiting.allowed.has(:correct) {
    <button class="small" on.click={@is_correcting = true}>"Correct it"</button>
    if @is_correcting {
      <CorrectionDialog
        card={card}
        waiting={waiting}
        seen={seen}
        on.close={@is_correcting = false}
      />
    }
  }
  if waiting.allowed.has(:throw_out) {
    <ReasonButton
      label="Throw it out"
      class="small"
      accept="Throw out this game"
      on.decide={await confirming.own_change(seen, it => await Server.rulings.throw_out(it, value))}
    >
      "It won't count, and the players can enter the game afresh. "
      {later_games(card, card.sheet)}
    </ReasonButton>
  }
}

// What would become of the later games, if a ruling on the first left this sheet.
fn later_games(card: MatchCard, ruled: Sheet) -> Text {
  if card.waiting.size <= 1 { return "" }
  later = card.waiting[1..]
  first_lost = later.get(ruled.room_for(later.map(it => it.game)))
    else return "{wording.games_at_start(later[0].number, later[later.size - 1].number)} will go on waiting."
  lost = wording.games(first_lost.number, later[later.size - 1].number)
  "This makes game {first_lost.number} impossible, so {lost} will be thrown out too."
}

view CorrectionDialog(card: MatchCard, waiting: WaitingGame, seen: Seen<Version>, on.close) {
  var draft = Draft.of(waiting.game)
  var typed = ""
  live corrected = @draft.to_game().map(played => card.sheet.followed_by([played]))

  fn correct(played: Game) {
    reason = checked_reason(@typed)
    await confirming.own_change(seen, it => await Server.rulings.correct(it, played, reason))
  }

  <dialog.AlertDialog aria-label="Correct this game" class="correction" on.close={on.close()}>
    <header class="row">
      <h2>"What really happened?"</h2>
      <button class="ghost end" on.click={on.close()}>"Cancel"</button>
    </header>
    <GameForm
      card={card}
      before={card.sheet}
      submit="Count this instead"
      draft={edit @draft}
      on.finish={await correct(value)}
    >
      if card.waiting.size > 1 and @corrected is some(sheet) {
        <p class="alert later-games" role="status">{later_games(card, sheet)}</p>
      }
      <ReasonField value={edit @typed}/>
    </GameForm>
  </dialog.AlertDialog>
}

// For the match as a whole. A player gets only the last of these, and only while it's empty.
pub view MatchRulings(card: MatchCard) {
  live decision = calls.deciding_on(card.version)
  live last_counted = numbering.last_counted(card)

  if card.allowed_on_match.has(:take_back) {
    <ReasonButton
      key={@last_counted}  // So that its dialog doesn't stay open for another game.
      label="Take back game {@last_counted}"
      accept="Take back the game"
      on.decide={await Server.rulings.take_back(@decision.seen, value)}
    >
      "Game {@last_counted} will stop counting, and the match will go on from the score before it."
    </ReasonButton>
  }
  if card.allowed_on_match.has(:call_off) {
    <ReasonButton
      label="Call off"
      accept="Call off the match"
      on.decide={await Server.rulings.call_off(@decision.seen, value)}
    >
      "Neither the match nor any of its games will count. This can't be undone."
    </ReasonButton>
  }
  if card.allowed_on_match.has(:cancel) {
    <button
      class="ghost"
      on.click={
        if await dialog.confirm("Call off this match?", accept: "Call it off", decline: "Keep it") {
          await Server.matches.cancel(@decision.seen)
        }
      }
    >
      "Call off"
    </button>
  }
}
