// The ways to start a match.
import calls
import locale
import router
import text_search
import unicode
import widgets/combobox
import widgets/dialog
import ../../src/cards { MatchCard, Player }
import ../../src/matches
import ./layout { Field }

pub view NewMatchButton() {
  var is_open = false

  <button class="primary" on.click={@is_open = true}>"New match"</button>
  if @is_open { <NewMatchDialog on.close={@is_open = false}/> }
}

view NewMatchDialog(on.close) {
  live opponents = Server.matches.opponents()
  var search = ""

  <dialog.Dialog aria-label="New match" on.close={on.close()}>
    <h2>"New match"</h2>
    // allow(unchecked-edit): the form adds a match, and only suggests its length.
    <form
      on.submit={
        id = await Server.matches.start(form)
        router.push("/matches/{id}")
      }
    >
      <div>
        <label>
          "Opponent"
          <combobox.SearchableSelect
            name="opponent_id"
            options={@opponents.map(players => options(players, @search))}
            on.search={@search = value}
            placeholder="Type a name"
            no_options="No regular has that name."
            not_an_option="Choose one of the regulars."
            required
            autofocus
          />
        </label>
      </div>
      <Field label="Points to win" name="length" type="number" value="5" required/>
      <footer>
        <button class="primary">"Start the match"</button>
        <button type="button" on.click={on.close()}>"Cancel"</button>
      </footer>
    </form>
  </dialog.Dialog>
}

fn options(players: [Player], search: Str) -> List<combobox.Option> {
  wanted = evenly_spaced(search)
  var found = players.filter(player => text_search.contains(evenly_spaced(player.name), wanted))
  locale.sort_by(edit found, player => evenly_spaced(player.name))
  found.map(player => combobox.Option { value: player.id, label: label_for(player.name, search) })
}

fn evenly_spaced(text: Str) -> Text { unicode.words(text).join(" ") }

// The select counts an option as chosen, with no click, only if what's typed is its label space for
// space. So for "Cy  Lee" to choose Cy Lee, her label has to be spaced as it was typed.
fn label_for(name: Str, typed: Str) -> Text {
  is_typed_in_full = text_search.equals_no_case(evenly_spaced(name), evenly_spaced(typed))
  if is_typed_in_full { spaced_like(name, typed) } else { evenly_spaced(name) }
}

// The name's own words, which keep their capitals, with the gaps that `typed` has round the same
// words. It copies each gap, since that may be any kind of space.
fn spaced_like(name: Str, typed: Str) -> Text {
  words = unicode.words(name)
  var label = "", rest = typed.trim()
  for i, typed_word in unicode.words(typed) {
    (gap, after) = rest.cut_text(typed_word)
    label.add("{gap}{words[i]}")
    rest = after else panic("it's one of those words")
  }

  label + rest
}

pub view RematchButton(card: MatchCard) {
  live decision = calls.deciding_on(card.version)

  <button
    class="primary"
    on.click={
      id = await Server.matches.rematch(@decision.seen)
      router.push("/matches/{id}")
    }
  >
    "Rematch"
  </button>
}
