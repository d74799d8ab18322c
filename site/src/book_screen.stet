// Every match that the café has played, or one player's. The player, the search, the filter and the
// page are in the address.
import fields
import locale
import extra/data_table { FilterOption, Query }
import ../../src/book { Listing }
import ../../src/match_row { Stage }
import ./new_match { NewMatchButton }
import ./pieces { StageBadge }
import ./shell { Shell }
import ./wording

data Row {
  id: Text,
  players: Text,
  reason: Text,  // Empty if there's none to show.
  given_by: Text,
  score: Text,
  length: Int,
  winner: Text,
  stage: Text,
  changed_at: Moment,
}

Row is fields.Fields

fn Row.new(listing: Listing) -> Row {
  Listing { card, reason } = listing
  winner = if card.stage is :finished { card.sheet.winner() } else { none }
  Row {
    id: card.version.id,
    players: wording.pairing(card),
    reason: reason?.text else "",
    given_by: reason?.name else "",
    score: wording.score_of(card),
    length: card.sheet.length,
    winner: winner.map(side => wording.name_on(card, side)) else "",
    stage: card.stage.name,
    changed_at: card.changed_at,
  }
}

fn columns() -> List<data_table.Column> {
  stages =
    Stage.all.map(stage => FilterOption { value: stage.name, label: wording.stage_label(stage) })
  [
    data_table.column("players", "Players", sortable: false),
    data_table.column("score", "Score", sortable: false, cell_class: "card-top"),
    data_table.column("length", "Played to", sortable: false),
    data_table.column("winner", "Winner", sortable: false, cell_class: "wide-only"),
    data_table.column("stage", "State", sortable: false, options: stages),
    data_table.column("changed_at", "Last change", sortable: false),
  ]
}

view BookScreen(
  player: Text? = none,
  edit search: Text = "",
  edit filter: Text = "",
  edit page: Int = 1,
  edit page_size: Int = 25,
) at "/matches" in Shell {
  live query = Query { search: @search, filter: @filter, page: @page, page_size: @page_size }
  live found = await Server.book.page(
    Query { search: @search, filter: @filter, page: @page, page_size: @page_size },
    player_id: player,
  )

  live table = data_table.table(
    @found.rows.map(listing => Row(listing)),
    row => row.id,
    columns(),
    @query,
    server_total: @found.total,
    is_loading: @found.query != @query,
    on.query: (@search, @filter, @page, @page_size) =
      (value.search, value.filter, value.page, value.page_size),
  )

  <title>"Match book"</title>
  <header>
    <h1>"Match book"</h1>
    <NewMatchButton/>
  </header>
  if @found.player is some(whose) {
    <div class="row">
      <h2><bdi>{whose.name}</bdi>"'s matches"</h2>
      <a href="/matches">"Show everyone's matches"</a>
    </div>
  }
  <p class="muted">
    "Search by name, or by a reason. Only a match's players and the owner can search its reasons."
  </p>
  <data_table.DataTable
    table={@table}
    label="Matches"
    empty={
      if @found.player is none {
        "No match has been started yet."
      } else {
        "They have no match yet."
      }
    }
  >
    view cell(row, field) {
      match field {
        "players" => {
          <a class="row-link" href="/matches/{row.id}">{row.players}</a>
          if not row.reason.is_empty() {
            <p class="found-reason">
              <span class="muted">"{row.given_by}: "</span><q>{row.reason}</q>
            </p>
          }
        }
        "stage" => if Stage.from_name(row.stage) is some(stage) { <StageBadge stage={stage}/> }
        "changed_at" => "{locale.moment_date(row.changed_at)}"
        else => "{@table.cell_text(row, field)}"
      }
    }
  </data_table.DataTable>
}
