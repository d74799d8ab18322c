// Who profits from accepting doubles, and who from their being refused.
import fields
import extra/data_table
import ../../share/doubling { Figures }
import ../../src/ranking
import ./balance_chart { Balance, BalanceChart }
import ./pieces { PlayerLink, Signed }
import ./shell { Shell }
import ./wording

data Row { id: Text, name: Text, doubles: Figures }

Row is fields.Fields

view DoublesScreen() at "/doubles" in Shell {
  live everyone = await Server.ranking.everyone()
  live rows = @everyone.map(it => Row { id: it.id, name: it.name, doubles: it.record.doubles })

  <title>"Doubles"</title>
  <header>
    <hgroup>
      <h1>"Accept or refuse?"</h1>
      <p>"What the doubles in every confirmed game have come to."</p>
    </hgroup>
  </header>
  <Totals figures={@rows.map(it => it.doubles)}/>
  <div class="columns">
    <section class="stack">
      <h2>"Who profits from accepting"</h2>
      <p class="muted">
        "Points gained, compared with refusing. Refusing a first double pays 1, so accepting it and winning 2 gains 3, and losing 2 costs only 1."
      </p>
      <p class="muted">{wording.gain_limit}</p>
      <BalanceChart
        balances={from_accepting(@rows)}
        empty="Nobody has accepted a double yet."
        aria-label="Accepting"
      />
    </section>
    <section class="stack">
      <h2>"Who profits from refusals"</h2>
      <p class="muted">
        "Points collected when an opponent refused their double, less the points that they paid to refuse doubles themselves."
      </p>
      <BalanceChart
        balances={from_refusals(@rows)}
        empty="Nobody has refused a double yet."
        aria-label="Refusals"
      />
    </section>
  </div>
  <section class="stack">
    <h2>"Every figure"</h2>
    <FiguresTable rows={@rows}/>
  </section>
}

fn from_accepting(rows: [Row]) -> List<Balance> {
  rows
    .filter(it => it.doubles.accepted > 0)
    .map(it => Balance { id: it.id, name: it.name, amount: it.doubles.gain })
}

fn from_refusals(rows: [Row]) -> List<Balance> {
  rows
    .filter(it => it.doubles.collected + it.doubles.paid > 0)
    .map(it => Balance { id: it.id, name: it.name, amount: it.doubles.collected - it.doubles.paid })
}

view Totals(figures: List<Figures>) {
  <dl class="stats">
    <div><dt>"Doubles offered"</dt><dd>"{figures.sum(it => it.offered)}"</dd></div>
    <div><dt>"Accepted"</dt><dd>"{figures.sum(it => it.accepted)}"</dd></div>
    <div>
      <dt>"Refused"</dt>
      <dd>"{figures.sum(it => it.refused)}"</dd>
      <dd>"for {wording.points(figures.sum(it => it.paid))}"</dd>
    </div>
    <div>
      <dt>"Gain from accepting"</dt>
      <dd><Signed number={figures.sum(it => it.gain)}/></dd>
      <dd>"across the café"</dd>
    </div>
  </dl>
}

view FiguresTable(rows: List<Row>) {
  live columns = [
    data_table.column("name", "Player"),
    data_table.column("doubles.accepted", "Accepted"),
    data_table.column("doubles.points", "Points in those games"),
    data_table.column("doubles.gain", "Gain over refusing"),
    data_table.column("doubles.refused", "Refused"),
    data_table.column("doubles.paid", "Paid to refuse"),
    data_table.column("doubles.offered", "Offered"),
    data_table.column("doubles.collected", "Collected from refusals"),
  ]
  live table = data_table.table(rows, row => row.id, @columns, default_sort: "-doubles.gain")

  <data_table.Table
    table={@table}
    label="Every figure"
    class="pin-first"
    cards={false}
    empty="No game has been confirmed yet."
  >
    view cell(row, field) {
      match field {
        "name" => <PlayerLink id={row.id} name={row.name}/>
        "doubles.points" => <Signed number={row.doubles.points}/>
        "doubles.gain" => <Signed number={row.doubles.gain}/>
        else => "{@table.cell_text(row, field)}"
      }
    }
  </data_table.Table>
  if @table.page_count > 1 { <data_table.Footer table={@table}/> }
}
