// The ways to start a match.
import calls
import locale
import router
import text_search
import widgets/combobox
import widgets/dialog
import ../../src/cards { MatchCard, Player }
import ../../src/matches
import ./layout { Field }

pub view NewMatchButton() {
  var is_open = false

  <button class="primary" on.click={@is_open = true}>"New match"</button>
  if @is_open { <NewMatchDialog on.close={@is_open = false}/> }
}

view NewMatchDialog(on.close) {
  live opponents = Server.matches.opponents()
  var search = ""

  <dialog.Dialog aria-label="New match" on.close={on.close()}>
    <h2>"New match"</h2>
    // allow(unchecked-edit): the form adds a match, and only suggests its length.
    <form
      on.submit={
        id = await Server.matches.start(form)
        router.push("/matches/{id}")
      }
    >
      <div>
        <label>
          "Opponent"
          <combobox.SearchableSelect
            name="opponent_id"
            options={@opponents.map(players => options(players, @search))}
            on.search={@search = value}
            placeholder="Type a name"
            no_options="No regular has that name."
            not_an_option="Choose one of the regulars."
            required
            autofocus
          />
        </label>
      </div>
      <Field label="Points to win" name="length" type="number" value="5" required/>
      <footer>
        <button class="primary">"Start the match"</button>
        <button type="button" on.click={on.close()}>"Cancel"</button>
      </footer>
    </form>
  </dialog.Dialog>
}

fn options(players: [Player], search: Str) -> List<combobox.Option> {
  var found = players.filter(player => text_search.contains(player.name, search))
  locale.sort_by(edit found, player => player.name)
  found.map(player => combobox.Option { value: player.id, label: player.name })
}

pub view RematchButton(card: MatchCard) {
  live decision = calls.deciding_on(card.version)

  <button
    class="primary"
    on.click={
      id = await Server.matches.rematch(@decision.seen)
      router.push("/matches/{id}")
    }
  >
    "Rematch"
  </button>
}
