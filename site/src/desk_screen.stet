// The owner's desk, which the page calls "Disputes". For anyone else the query is refused, and they
// get the error page.
import ../../src/desk
import ./confirming
import ./shell { Shell }
import ./waiting_game { WaitingCards }

view DeskScreen() at "/disputes" in Shell {
  live unsettled = await Server.desk.unsettled()
  live disputed = @unsettled.filter(card => card.stage is :disputed)
  live unanswered = @unsettled.filter(card => card.stage is :waiting)
  live refereed = @unsettled.map(card => card.version.id)  // The reader can rule on them all.
  live watcher = confirming.watch_moves("desk", @unsettled)

  <title>"Disputes"</title>

  // By this id, the watcher tells a change to the list from the screen being opened.
  <header id={@watcher.marker_id}>
    <hgroup>
      <h1>"Disputes"</h1>
      <p>
        "Confirm games as they were entered, or correct or throw out the first that's waiting. Your own matches aren't here."
      </p>
    </hgroup>
  </header>
  if @disputed.is_empty() {
    <p class="empty">"All is peaceful. Nobody is disputing a game."</p>
  } else {
    <WaitingCards
      cards={@disputed}
      refereed={@refereed}
      watcher={@watcher}
      aria-label="Disputed games"
    />
  }
  if not @unanswered.is_empty() {
    <section class="stack">
      <h2>"Not answered yet"</h2>
      <p class="muted">"If the opponent has gone home, you can confirm these for them."</p>
      <WaitingCards
        cards={@unanswered}
        refereed={@refereed}
        watcher={@watcher}
        aria-label="Unanswered games"
      />
    </section>
  }
}
