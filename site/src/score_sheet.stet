// The games that count in a match, with the score after each.
import fields
import extra/data_table
import ../../share/game { Side }
import ../../src/cards { MatchCard }
import ./pieces { Checker }
import ./wording

data Line { number: Text, winner: Side, result: Text, doubles: Text, score: Text }

Line is fields.Fields

fn lines_of(card: MatchCard) -> List<Line> {
  games = card.sheet.games
  List.filled_by(games.size, i => Line {
    number: "{i + 1}",
    winner: games[i].winner,
    result: wording.result_of(card, games[i]),
    doubles: wording.doubles_at(card, card.sheet, i),
    score: wording.score_after(card.sheet, i + 1),
  })
}

// The longest match has 49 games, so they all fit on one page.
const whole_sheet = data_table.Query { page_size: 50 }

pub view ScoreSheet(card: MatchCard) {
  live columns = [
    data_table.column("number", "Game", sortable: false, width: 64),
    data_table.column("result", "Result", sortable: false, cell_class: "wrap"),
    data_table.column("score", "Score", sortable: false, width: 64, numeric: true),
  ]
  live table = data_table.table(lines_of(card), line => line.number, @columns, whole_sheet)

  <data_table.Table table={@table} label="Score sheet" empty="No games count yet." cards={false}>
    view cell(line, field) {
      match field {
        "result" => <div class="result">
          <Checker side={line.winner}/>
          <div><strong>{line.result}</strong> <small>{line.doubles}</small></div>
        </div>
        "score" => <strong>{line.score}</strong>
        else => "{line.number}"
      }
    }
  </data_table.Table>
}
