// A game that has been entered and doesn't count yet, with the buttons that decide it.
import calls { Seen }
import widgets/relative_time { RelativeTime }
import ../../src/cards { MatchCard, Version, WaitingGame }
import ../../src/games
import ./pieces { Checker }
import ./reason_button { ReasonButton }
import ./rulings { GameRulings }
import ./wording

pub view WaitingPanel(card: MatchCard, waiting: WaitingGame, has_referee: Bool) {
  live decision = calls.deciding_on(card.version)
  live or_owner = if has_referee { " or the owner" } else { "" }

  <div class="waiting stack">
    <div class="result">
      <Checker side={waiting.game.winner}/>
      <div>
        <strong>{wording.result_of(card, waiting.game)}</strong>
        <small>{wording.doubles_in(card, waiting.game)}</small>
      </div>
    </div>
    <p class="consequence">"{wording.consequence(card, waiting.game)}"</p>
    <p class="muted">
      "Entered by {waiting.entered_by.name} · "
      <RelativeTime at={waiting.entered_at} is_past={true}/>
      ". It counts once {wording.confirmer(card, waiting)}{@or_owner} confirms it."
    </p>
    if card.stage is :disputed {
      <div class="alert warning">
        <div>
          <strong>"{wording.confirmer(card, waiting)} disputes this game."</strong>
          if waiting.reason is some(remark) { <q>{remark}</q> }
          <p>{wording.settlement(waiting, has_referee)}</p>
        </div>
      </div>
    }
    <div class="row">
      if card.allowed.has(:confirm) {
        <ConfirmButton version={card.version} seen={@decision.seen} last={waiting.number}/>
      }
      // By their keys, a dialog that was opened for one game doesn't stay open for the next.
      if card.allowed.has(:dispute) {
        <ReasonButton
          key={card.sheet.games.size}
          label="Dispute"
          accept="Dispute this game"
          on.decide={await Server.games.dispute(@decision.seen, waiting.number, value)}
        >
          "Say what really happened. {wording.settlement(waiting, has_referee)}"
        </ReasonButton>
      }
      <GameRulings key={card.sheet.games.size} card={card} seen={@decision.seen}/>
      if card.allowed.has(:withdraw) {
        // allow(unchecked-edit): a dispute that has just arrived is no reason to ask them twice.
        <button on.click={await Server.games.withdraw(Seen.of(card.version), waiting.number)}>
          "Withdraw it"
        </button>
      }
    </div>
  </div>
}

// By match, the revision that this tab has asked the person to confirm, until they do.
var offered = Map<Text, Int>()

// `deciding_on` only notices changes while its panel is drawn. A game that's withdrawn and entered
// afresh gets a new panel in the same place, so this stops the first press there too.
view ConfirmButton(version: Version, seen: Seen<Version>, last: Int) {
  var is_replacement = @offered.get(version.id) is some(first) and first != version.revision

  task remember { _ = @offered.get_or_insert(version.id, version.revision) }

  fn confirm() {
    if @is_replacement {
      @is_replacement = false
      fail calls.invalid("This match has changed since you first saw it. Have another look.")
    }

    id = copy version.id
    await Server.games.confirm(seen, last)
    _ = @offered.swap_remove(id)
  }

  <button class="primary" on.click={await confirm()}>"Confirm"</button>
}

// The waiting games of several matches. `refereed` has the ids of those that an owner could rule
// on.
pub view WaitingCards(cards: List<MatchCard>, refereed: List<Text>, ...ul) {
  <ul class="tiles roomy" ...>
    for card in cards key card.version.id {
      waiting = card.waiting.first() else continue
      <li class="card stack">
        <hgroup>
          <h3><a href="/matches/{card.version.id}">{wording.pairing(card)}</a></h3>
          <p>
            "Game {card.sheet.games.size + 1} of a match to {card.sheet.length}, at {wording.score_of(card)}"
          </p>
        </hgroup>
        <WaitingPanel card={card} waiting={waiting} has_referee={refereed.has(card.version.id)}/>
      </li>
    }
  </ul>
}
