// One match: its score, what happens next, and the games so far.
import ../../src/history
import ../../src/matches
import ../../src/referees
import ./game_form { NextGameForm }
import ./history_list { HistoryList }
import ./house_rules { HouseRules }
import ./new_match { RematchButton }
import ./rulings { MatchRulings }
import ./score_sheet { ScoreSheet }
import ./scoreboard { Scoreboard }
import ./shell { Shell }
import ./waiting_game { WaitingPanel }
import ./wording

view MatchScreen(id: Text) at "/matches/{id}" in Shell {
  live card = await Server.matches.one(id)
  live lines = await Server.history.of_match(id)
  live has_referee = await Server.referees.has_one(id)
  live number = @card.sheet.games.size + 1

  <title>{wording.pairing(@card)}</title>
  <header>
    <hgroup>
      <h1>{wording.pairing(@card)}</h1>
      <p>"Match to {wording.points(@card.sheet.length)}"</p>
    </hgroup>
    <MatchRulings card={@card}/>
    if @card.allowed.has(:rematch) { <RematchButton card={@card}/> }
  </header>
  if @card.stage is :called_off {
    <div class="alert warning">
      <div>
        <strong>"This match was called off, so nothing in it counts."</strong>
        if @card.ruling is some(remark) { <q>{remark}</q> }
      </div>
    </div>
  } else if @card.ruling is some(remark) {
    <div class="alert">
      <div><strong>"The owner has made a ruling."</strong> <q>{remark}</q></div>
    </div>
  }
  <Scoreboard card={@card}/>
  <div class="columns match-columns">
    if @card.waiting.first() is some(waiting) {
      <section class="card stack">
        <h2>"Game {@number} is {@card.stage.name}"</h2>
        <WaitingPanel card={@card} waiting={waiting} has_referee={@has_referee}/>
      </section>
    } else if @card.allowed.has(:enter) {
      <section class="card stack">
        <h2>"Enter game {@number}"</h2>
        <NextGameForm key={@card.version.revision} card={@card}/>
      </section>
    }
    <section class="stack">
      <h2>"Score sheet"</h2>
      <ScoreSheet card={@card}/>
      if not @lines.is_empty() { <HistoryList card={@card} lines={@lines}/> }
      <HouseRules has_referee={@has_referee}/>
    </section>
  </div>
}
