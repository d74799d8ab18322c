// The café's ranking.
import fields
import extra/data_table
import ../../src/account
import ../../src/ranking
import ../../src/standings { Standing }
import ./pieces { Place, PlayerLink, Signed }
import ./shell { Shell }

data Row { id: Text, place: Int, name: Text, won: Int, lost: Int, accepted: Int, gain: Int }

Row is fields.Fields

fn Row.new(standing: Standing) -> Row {
  record = standing.record
  Row {
    id: standing.id,
    place: standing.place,
    name: standing.name,
    won: record.won,
    lost: record.lost,
    accepted: record.doubles.accepted,
    gain: record.doubles.gain,
  }
}

view RankingScreen() at "/ranking" in Shell {
  live everyone = await Server.ranking.everyone()
  live my_id = await Server.account.my_id()
  live columns = [
    data_table.column("name", "Player"),
    data_table.column("won", "Won"),
    data_table.column("lost", "Lost"),
    data_table.column("accepted", "Doubles accepted"),
    data_table.column("gain", "Gain"),
  ]
  live table = data_table.table(@everyone.map(it => Row(it)), row => row.id, @columns)

  <title>"Ranking"</title>
  <header>
    <hgroup>
      <h1>"Ranking"</h1>
      <p>
        "By matches won. The gain is how many points better off accepting doubles left a player than refusing them would have, up to the end of each match. "
        <a href="/doubles">"More about doubles"</a>
      </p>
    </hgroup>
  </header>
  <data_table.Table
    table={@table}
    label="Ranking"
    class="ranking"
    cards={false}
    empty="Nobody is ranked until a game has been confirmed."
  >
    view cell(row, field) {
      match field {
        "name" => <span class="ranked">
          <Place place={row.place} has_won={row.won > 0}/>
          <PlayerLink id={row.id} name={row.name} class.me={row.id == @my_id}/>
        </span>
        "gain" => <Signed number={row.gain}/>
        else => "{@table.cell_text(row, field)}"
      }
    }
  </data_table.Table>
  if @table.page_count > 1 { <data_table.Footer table={@table}/> }
}
