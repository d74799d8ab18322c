// A bar for each player, which goes right for a profit and left for a loss.
import ./pieces { Signed }

pub data Balance { key id: Text, name: Text, amount: Int }

pub view BalanceChart(balances: List<Balance>, empty: Str, ...ol) {
  live largest = max(1, balances.map(it => it.amount.abs()).max() else 0)

  if balances.is_empty() {
    <p class="empty">{empty}</p>
  } else {
    <ol ...>
      for balance in balances.sorted_by(it => -it.amount) {
        <li>
          <a href="/players/{balance.id}">{balance.name}</a>
          <span class="track" aria-hidden="true">
            <span
              class="bar"
              class.loss={balance.amount < 0}
              style.width="{50 * balance.amount.abs() / @largest}%"
            ></span>
          </span>
          <Signed number={balance.amount}/>
        </li>
      }
    </ol>
  }
}
