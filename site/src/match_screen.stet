// One match: its score, what happens next, and the games so far.
import ../../src/matches
import ./score_sheet { ScoreSheet }
import ./scoreboard { Scoreboard }
import ./shell { Shell }
import ./wording

view MatchScreen(id: Text) at "/matches/{id}" in Shell {
  live card = await Server.matches.one(id)

  <title>{wording.pairing(@card)}</title>
  <header>
    <hgroup>
      <h1>{wording.pairing(@card)}</h1>
      <p>"Match to {wording.points(@card.sheet.length)}"</p>
    </hgroup>
  </header>
  <Scoreboard card={@card}/>
  <div class="columns">
    <section class="stack">
      <h2>"Score sheet"</h2>
      <ScoreSheet card={@card}/>
    </section>
  </div>
}
