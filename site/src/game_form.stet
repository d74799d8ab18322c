// The form for one game. It follows the cube a press at a time, and offers only what the rules
// allow, so it can be filled in during the game or after it.
import calls { Seen }
import icons { Icon }
import json { Json }
import storage
import ../../share/game { Doubles, Game, Side, may_double, stake_after }
import ../../share/sheet { Sheet }
import ../../src/cards { MatchCard }
import ../../src/games
import ./confirming
import ./numbering
import ./pieces { Checker, Cube }
import ./wording

// What became of the last double. Any before it were accepted.
pub type Answer = accepted | unanswered | refused

pub data Draft {
  offers: List<Side> = [],
  answer: Answer = :accepted,
  winner: Side? = none,
  is_gammon: Bool = false,
}

pub fn Draft.of(played: Game) -> Draft {
  Draft {
    offers: played.doubles,
    answer: if played.ending is :refused { :refused } else { :accepted },
    winner: played.winner,
    is_gammon: played.ending is :gammon,
  }
}

// Returns none until the draft says how the game ended.
pub fn Draft.to_game(self) -> Game? {
  doubles = try Doubles.of(@offers)
  match @answer {
    :unanswered => none
    :refused => Game { doubles, winner: try doubles.last(), ending: :refused }
    :accepted => Game {
      doubles,
      winner: try @winner,
      ending: if @is_gammon { :gammon } else { :single },
    }
  }
}

fn Draft.accepted_count(self) -> Int {
  if @answer is :accepted { @offers.size } else { @offers.size - 1 }
}

// A draft, and the match's `games_changed_in` when it was begun.
data Kept { revision: Int = 0, draft: Draft = Draft {} }

Answer is Json
Draft is Json
Kept is Json

// A phone may drop the tab during a game, so the draft is kept on the device. Key this by the
// match's `games_changed_in`, and it starts over at any change but a confirmation or a dispute.
pub view NextGameForm(card: MatchCard) {
  live kept = storage.slot("next game in {card.version.id}", Kept {})
  live kept_draft = if @kept.value.revision == card.games_changed_in {
    @kept.value.draft
  } else {
    Draft {}
  }

  var draft = @kept_draft

  task keep {
    restart on @draft

    if @draft != @kept_draft {
      @kept.set(Kept { revision: card.games_changed_in, draft: @draft })
    }
  }

  // allow(unchecked-edit): by its key, the form starts over whenever the games before it change.
  <GameForm
    card={card}
    before={numbering.sheet_if_all_count(card)}
    submit="Enter the game"
    draft={edit @draft}
    on.finish={
      await confirming.own_change(
        Seen.of(card.version),
        seen => await Server.games.enter(seen, value),
      )
    }
  />
}

// `before` has the games that this one follows. `children` has any further fields, and `submit` is
// the button's label.
pub view GameForm(
  card: MatchCard,
  before: Sheet,
  submit: Str,
  edit draft: Draft,
  children: view(),
  on.finish: Game,
) {
  live finished = @draft.to_game()

  <form class="game-form" on.submit={if @finished is some(played) { await on.finish(played) }}>
    <fieldset>
      <legend>"Doubles"</legend>
      if before.is_crawford_next() {
        <p class="alert warning">
          "Nobody may double in this game, since it's the first with a player one point from winning."
        </p>
      }
      // A change to an earlier game can make this the Crawford game, with doubles left to undo.
      if not before.is_crawford_next() or not @draft.offers.is_empty() {
        <CubeSteps card={card} draft={edit @draft}/>
      }
    </fieldset>
    if @draft.answer is :accepted { <WinnerFields card={card} draft={edit @draft}/> }
    children()
    <div class="outcome">
      <p role="status">
        if @finished is some(played) {
          "{wording.result_of(card, played)}. {wording.consequence(card, before, played)}"
        }
      </p>
      <button class="primary" disabled={@finished is none}>{submit}</button>
    </div>
  </form>
}

view CubeSteps(card: MatchCard, edit draft: Draft) {
  live stake = stake_after(@draft.accepted_count())

  fn offer(side: Side) {
    @draft.offers.push(side)
    @draft.answer = :unanswered
  }

  fn undo() {
    _ = @draft.offers.pop()
    @draft.answer = :accepted
  }

  <div class="cube-steps">
    <Cube face={@stake} class="big" role="img" aria-label="The stake is {@stake}"/>
    <div class="stack" tabindex="-1">
      if @draft.offers.is_empty() { <p class="muted">"If nobody doubled, go on to who won."</p> }
      <ol>
        for i, side in @draft.offers key i {
          <li>{step(card, @draft, side, i)}</li>
        }
      </ol>
      <div class="row">
        if @draft.answer is :unanswered and @draft.offers.last() is some(offerer) {
          name = wording.name_on(card, offerer.other())
          <button type="button" autofocus on.click={@draft.answer = :accepted}>
            "{name} accepts"
          </button>
          <button type="button" on.click={@draft.answer = :refused}>"{name} refuses"</button>
        } else if @draft.answer is :accepted {
          for side in Side.all if may_double(@draft.offers, side) {
            <button type="button" on.click={offer(side)}>
              <Checker side={side}/>
              "{wording.name_on(card, side)} doubles to {@stake * 2}"
            </button>
          }
        }
        if not @draft.offers.is_empty() {
          <button type="button" class="ghost" on.click={undo()}>
            <Icon name={icons.undo_2}/>"Undo"
          </button>
        }
      </div>
    </div>
  </div>
}

fn step(card: MatchCard, draft: Draft, side: Side, index: Int) -> Text {
  is_accepted = index < draft.accepted_count()
  if not is_accepted and draft.answer is :unanswered {
    return "{wording.offer(card, side, index)}…"
  }

  wording.answered_offer(card, side, index, is_accepted)
}

view WinnerFields(card: MatchCard, edit draft: Draft) {
  <fieldset>
    <legend>"Who won?"</legend>
    <div class="winners">
      for side in Side.all {
        <button type="button" aria-pressed={@draft.winner == side} on.click={@draft.winner = side}>
          <Checker side={side}/>
          "{wording.name_on(card, side)} won"
        </button>
      }
    </div>
    <label>
      <input type="checkbox" checked={edit @draft.is_gammon}/> "Gammon, worth twice as much"
    </label>
  </fieldset>
}
