// One match: its score, what happens next, and the games so far.
import ../../src/history
import ../../src/matches
import ../../src/referees
import ./game_form { NextGameForm }
import ./history_list { HistoryList }
import ./house_rules { HouseRules }
import ./new_match { RematchButton }
import ./numbering
import ./rulings { MatchRulings }
import ./score_sheet { ScoreSheet }
import ./scoreboard { Scoreboard }
import ./shell { Shell }
import ./waiting_game { WaitingPanel }
import ./wording

view MatchScreen(id: Text) at "/matches/{id}" in Shell {
  live card = await Server.matches.one(id)
  live lines = await Server.history.of_match(id)
  live has_referee = await Server.referees.has_one(id)

  <title>{wording.pairing(@card)}</title>
  <header>
    <hgroup>
      <h1>{wording.pairing(@card)}</h1>
      <p>"Match to {wording.points(@card.sheet.length)}"</p>
    </hgroup>
    <MatchRulings card={@card}/>
    if @card.allowed_on_match.has(:rematch) { <RematchButton card={@card}/> }
  </header>
  if @card.stage is :called_off {
    <div class="alert warning">
      <div>
        <strong>"This match was called off, so nothing in it counts."</strong>
        if @card.ruling is some(reason) { <q>{reason}</q> }
      </div>
    </div>
  } else if @card.ruling is some(reason) {
    <div class="alert">
      <div>
        <strong>"The owner has made a ruling."</strong>
        <q>{reason}</q>
        if @lines.first()?.aftermath.dropped.is_empty() == false {
          <p>
            "The history has each game that was thrown out, in case it should be entered again."
          </p>
        }
      </div>
    </div>
  }
  <Scoreboard card={@card}/>
  <div class="columns match-columns">
    if not @card.waiting.is_empty() or @card.allowed_on_match.has(:enter) {
      <div class="stack">
        if not @card.waiting.is_empty() {
          <section class="card stack">
            <h2>
              "{wording.waiting_games(@card)} "
              if @card.waiting.size == 1 { "is {@card.stage.name}" } else { "are waiting" }
            </h2>
            <WaitingPanel card={@card} has_referee={@has_referee}/>
          </section>
        }
        if @card.allowed_on_match.has(:enter) {
          <section class="card stack">
            <h2>"Enter game {numbering.next_to_enter(@card)}"</h2>
            <NextGameForm key={@card.games_changed_in} card={@card}/>
          </section>
        }
      </div>
    }
    <section class="stack">
      <h2>"Score sheet"</h2>
      <ScoreSheet card={@card}/>
      if not @lines.is_empty() { <HistoryList card={@card} lines={@lines}/> }
      <HouseRules has_referee={@has_referee}/>
    </section>
  </div>
}
