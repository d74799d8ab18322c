// The games that have been entered and don't count yet, with the buttons that decide them.
import calls { Seen }
import widgets/dialog
import widgets/relative_time { RelativeTime }
import ../../share/sheet { Sheet }
import ../../src/cards { MatchCard, Version, WaitingGame }
import ../../src/games
import ./confirming { ConfirmButton }
import ./numbering
import ./pieces { Checker }
import ./reason_button { ReasonButton }
import ./replacement { ReplaceButton }
import ./rulings { GameRulings }
import ./wording

pub view WaitingPanel(card: MatchCard, has_referee: Bool, has_just_moved: Bool = false) {
  live whole = numbering.sheet_if_all_count(card)
  live showing = confirming.track_showing(card.version)

  <div class="waiting stack">
    // The rows start over when Confirm warns, so that their buttons don't give the same warning.
    <WaitingRows key={@showing.fresh_key} card={card} whole={@whole} has_referee={has_referee}/>
    <p class="muted">{wording.awaited(card, has_referee)}</p>
    if card.waiting.any(it => it.allowed.has(:confirm)) {
      <Confirmation card={card} showing={@showing} has_just_moved={has_just_moved}/>
    } else {
      <p>{wording.prospect(card, @whole)}</p>
    }
  </div>
}

view WaitingRows(card: MatchCard, whole: Sheet, has_referee: Bool) {
  live decision = calls.deciding_on(card.version)

  <ol class="list">
    for waiting in card.waiting {
      <WaitingRow
        card={card}
        waiting={waiting}
        whole={whole}
        seen={@decision.seen}
        has_referee={has_referee}
      />
    }
  </ol>
}

// `whole` is the sheet as it would be if every waiting game counted.
view WaitingRow(
  card: MatchCard,
  waiting: WaitingGame,
  whole: Sheet,
  seen: Seen<Version>,
  has_referee: Bool,
) {
  live number = waiting.number

  fn withdraw() {
    (version, withdrawn) = (copy card.version, @number)

    // It couldn't be put back in its place, and a second press would land on the next game.
    if withdrawn < numbering.last_entered(card) {
      detail = "The games after it will move up."
      if not await dialog.confirm(
        "Withdraw game {withdrawn}?",
        detail: detail,
        accept: "Withdraw it",
      ) {
        return
      }
    }

    // allow(unchecked-edit): a dispute that has just arrived is no reason to ask them twice.
    await confirming.own_change(Seen.of(version), it => await Server.games.withdraw(it, withdrawn))
  }

  <li class="game">
    <span class="game-number"><span class="sr-only">"Game "</span>"{@number}"</span>
    <div class="result">
      <Checker side={waiting.game.winner}/>
      <div>
        <strong>{wording.result_of(card, waiting.game)}</strong>
        <small>{wording.doubles_at(card, whole, @number - 1)}</small>
      </div>
    </div>
    <strong class="would-make">
      <span class="sr-only">"It would make it "</span>{wording.score_after(whole, @number)}
    </strong>
    if waiting.is_disputed {
      <div class="alert warning">
        <div>
          <strong>"{wording.confirmer(card, waiting)} disputes this game."</strong>
          if waiting.reason is some(reason) { <q>{reason}</q> }
          <p>{wording.settlement(waiting, has_referee)}</p>
        </div>
      </div>
    }
    <div class="row">
      <small class="muted">
        "Entered by {waiting.entered_by.name} · "
        <RelativeTime at={waiting.entered_at} is_past={true}/>
      </small>
      if waiting.allowed.has(:dispute) {
        <ReasonButton
          label="Dispute"
          aria-label="Dispute game {@number}"
          class="small"
          accept="Dispute this game"
          on.decide={
            await confirming.own_change(seen, it => await Server.games.dispute(it, @number, value))
          }
        >
          "Game {@number}: {wording.result_of(card, waiting.game)}. "
          "Say what really happened. {wording.settlement(waiting, has_referee)}"
        </ReasonButton>
      }
      if waiting.allowed.has(:replace) { <ReplaceButton card={card} waiting={waiting}/> }
      if waiting.allowed.has(:withdraw) {
        <button class="small" aria-label="Withdraw game {@number}" on.click={await withdraw()}>
          "Withdraw"
        </button>
      }
      <GameRulings card={card} waiting={waiting} seen={seen}/>
    </div>
  </li>
}

// Confirm, with a choice of how many games it covers.
view Confirmation(card: MatchCard, showing: confirming.track_showing, has_just_moved: Bool) {
  live first = numbering.first_waiting(card)
  live most = @first + card.waiting.count(it => it.allowed.has(:confirm)) - 1

  // A choice outlasts other people's changes, so that it doesn't grow to games that weren't meant.
  var chosen: Int? = none
  live last = if @chosen is some(number) and @first <= number <= @most { number } else { @most }

  <div class="row">
    <ConfirmButton card={card} last={@last} showing={showing} has_just_moved={has_just_moved}/>
    if @most > @first {
      <select aria-label="Which games" value={@last} on.change={@chosen = value}>
        for number in reverse @first..=@most {
          <option value={number}>{wording.games(@first, number)}</option>
        }
      </select>
    } else if card.waiting.size > 1 {
      <span>{wording.games(@first, @first)}</span>
    }
  </div>
  <p>{wording.prospect(card, numbering.sheet_through(card, @last))}</p>
}

// The waiting games of several matches. `refereed` has the ids of those that an owner could rule
// on.
pub view WaitingCards(
  cards: List<MatchCard>,
  refereed: List<Text>,
  watcher: confirming.watch_moves,
  ...ul,
) {
  <ul class="tiles roomy" ...>
    for card in cards key card.version.id {
      <li class="card stack">
        <hgroup>
          <h3><a href="/matches/{card.version.id}">{wording.pairing(card)}</a></h3>
          <p>
            "{wording.waiting_games(card)} of a match to {card.sheet.length}, at {wording.score_of(card)}"
          </p>
        </hgroup>
        <WaitingPanel
          card={card}
          has_referee={refereed.has(card.version.id)}
          has_just_moved={watcher.has_just_moved(card.version.id)}
        />
      </li>
    }
  </ul>
}
