// One player's record, and the games behind their figures.
import fields
import extra/data_table
import ../../src/players { DoubledGame, Rivalry }
import ../../src/standings { Standing }
import ./match_tiles { MatchTiles }
import ./pieces { PlayerLink, Signed }
import ./shell { Shell }
import ./wording

view PlayerScreen(id: Text) at "/players/{id}" in Shell {
  live profile = await Server.players.profile(id)
  live name = @profile.player.name

  <title>{@name}</title>
  <header><h1>{@name}</h1></header>
  if @profile.standing is some(standing) {
    <Summary standing={standing}/>
    <div class="columns">
      <section class="wide stack">
        <h2>"Latest doubles faced"</h2>
        <p class="muted">{wording.gain_limit}</p>
        <DoubledGames games={@profile.doubled_games}/>
      </section>
      <Rivalries rivalries={@profile.rivalries}/>
    </div>
  } else {
    <p class="empty">"{@name} has no confirmed game yet."</p>
  }
  if not @profile.matches.is_empty() {
    <section class="stack">
      <h2>"Latest matches"</h2>
      <MatchTiles cards={@profile.matches}/>
      <a href="/matches?player={id}">"Find the rest in the match book"</a>
    </section>
  }
}

view Summary(standing: Standing) {
  live record = standing.record

  <dl class="stats">
    <div><dt>"Place"</dt><dd>"{standing.place}"</dd></div>
    <div><dt>"Matches"</dt><dd>"{@record.won}–{@record.lost}"</dd><dd>"won and lost"</dd></div>
    <div>
      <dt>"Gain from accepting"</dt>
      <dd><Signed number={@record.doubles.gain}/></dd>
      <dd>"on {@record.doubles.accepted.with_noun("double", "doubles")}"</dd>
    </div>
    <div>
      <dt>"Paid to refuse"</dt>
      <dd>"{@record.doubles.paid}"</dd>
      <dd>"on {@record.doubles.refused.with_noun("double", "doubles")}"</dd>
    </div>
  </dl>
}

view Rivalries(rivalries: List<Rivalry>) {
  <section class="stack">
    <h2>"Head to head"</h2>
    if rivalries.is_empty() { <p class="empty">"No match has been finished yet."</p> }
    <ul class="list rivalries">
      for rivalry in rivalries key rivalry.opponent.id {
        <li>
          <PlayerLink id={rivalry.opponent.id} name={rivalry.opponent.name}/>
          <span class="end">"won {rivalry.won}, lost {rivalry.lost}"</span>
        </li>
      }
    </ul>
  </section>
}

data Row { match_id: Text, game: Text, answer: Text, note: Text?, points: Int, gain: Int? }

Row is fields.Fields

fn Row.new(faced: DoubledGame) -> Row {
  Row {
    match_id: faced.match_id,
    game: "Game {faced.number} v {faced.opponent}",
    answer: answer_in(faced),
    note: note_on(faced),
    points: faced.points,
    gain: faced.acceptance?.gain(),
  }
}

fn answer_in(faced: DoubledGame) -> Text {
  accepted = faced.acceptance else return "Refused"
  then = if faced.has_refused { ", later refused" } else { "" }
  "Accepted rather than pay {accepted.stake}{then}"
}

// What's behind the gain, where the end of the match cut either result short.
fn note_on(faced: DoubledGame) -> Text? {
  accepted = try faced.acceptance
  if (accepted.counted_points, accepted.counted_stake) == (accepted.points, accepted.stake) {
    return none
  }

  verb = if accepted.points > 0 { "won" } else { "lost" }
  "Up to the end of the match: {accepted.counted_points.abs()} {verb}, where refusing would have paid {accepted.counted_stake}."
}

view DoubledGames(games: List<DoubledGame>) {
  var query = data_table.Query { page_size: 10 }
  live columns = [
    data_table.column("game", "Game", sortable: false, cell_class: "card-top"),
    data_table.column("answer", "Answer", cell_class: "wrap"),
    data_table.column("points", "Points"),
    data_table.column("gain", "Gain over refusing"),
  ]
  live table = data_table.table(
    games.map(it => Row(it)),
    row => "{row.match_id} {row.game}",
    @columns,
    @query,
    on.query: @query = value,
  )

  <data_table.Table table={@table} label="Doubles faced" empty="Nobody has doubled them yet.">
    view cell(row, field) {
      match field {
        "game" => <a class="row-link" href="/matches/{row.match_id}">{row.game}</a>
        "points" => <Signed number={row.points}/>
        "gain" => if row.gain is some(gain) { <Signed number={gain}/> }
        else => <div>
          "{row.answer}"
          if row.note is some(note) { <div><small class="muted">{note}</small></div> }
        </div>
      }
    }
  </data_table.Table>
  if games.size > 10 { <data_table.Footer table={@table}/> }
}
