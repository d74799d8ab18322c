// The first screen has what needs the user's answer, their own matches, and the café's news.
import ../../src/account
import ../../src/cards { MatchCard }
import ../../src/matches
import ../../src/ranking
import ../../src/referees
import ../../src/standings { Standing }
import ./confirming
import ./match_tiles { MatchTiles }
import ./new_match { NewMatchButton }
import ./pieces { Place, PlayerLink }
import ./shell { Shell }
import ./waiting_game { WaitingCards }

view HomeScreen() at "/" in Shell {
  live name = await Server.account.my_name()
  live mine = await Server.matches.mine()
  live refereed = await Server.referees.among_mine()
  live latest = await Server.matches.latest_results()
  live everyone = await Server.ranking.everyone()
  live watcher = confirming.watch_moves("first-screen", @mine)

  <header>
    <h1>"Hello, {@name}"</h1>
    <NewMatchButton/>
  </header>

  // By this id, the watcher tells a change to the list from the screen being opened.
  <div id={@watcher.marker_id} class="home">
    <div class="stack">
      <OwnMatches cards={@mine} refereed={@refereed} watcher={@watcher}/>
      <section class="stack">
        <h2>"Latest results"</h2>
        if @latest.is_empty() {
          <p class="empty">"No match has been finished yet."</p>
        } else {
          <MatchTiles cards={@latest} aria-label="Latest results"/>
        }
      </section>
    </div>
    <Leaders leaders={@everyone.filter(it => it.record.won > 0)}/>
  </div>
}

view OwnMatches(cards: List<MatchCard>, refereed: List<Text>, watcher: confirming.watch_moves) {
  live to_answer = cards.filter(card => card.awaits_answer)
  live others = cards.filter(card => not card.awaits_answer)

  if not @to_answer.is_empty() {
    <section class="stack">
      <h2>"Is this right?"</h2>
      <WaitingCards
        cards={@to_answer}
        refereed={refereed}
        watcher={watcher}
        aria-label="Games to confirm"
      />
    </section>
  }
  if cards.is_empty() or not @others.is_empty() {
    <section class="stack">
      <h2>"Your matches"</h2>
      if cards.is_empty() {
        <p class="empty">"You have no match going. Find an opponent, and set up the board."</p>
      } else {
        <MatchTiles cards={@others} lists_waiting={true} aria-label="Your matches"/>
      }
    </section>
  }
}

view Leaders(leaders: List<Standing>) {
  <section class="stack">
    <h2>"Top of the café"</h2>
    if leaders.is_empty() {
      <p class="empty">"The first to win a match goes top."</p>
    } else {
      <ol class="list leaders">
        for leader in leaders[..min(5, leaders.size)] key leader.id {
          <li>
            <Place place={leader.place} has_won={true}/>
            <PlayerLink id={leader.id} name={leader.name}/>
            <span class="end muted">{leader.record.won.with_noun("win", "wins")}</span>
          </li>
        }
      </ol>
      <a href="/ranking">"The whole ranking"</a>
    }
  </section>
}
