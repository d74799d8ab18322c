// When a press of Confirm counts. It counts nothing, and asks for another look, if:
// - the match has changed since this page offered Confirm for it, other than by what the person has
//   done beside this button. That stops one press, however long it is in coming.
// - a change to a list has put the button somewhere new within the last second.
//
// `ConfirmButton` applies both, and the rest of this file keeps track of what it needs to know.
import browser
import calls { Seen }
import ../../src/cards { MatchCard, Version }
import ../../src/games
import ./numbering
import ./wording

// Confirms the waiting games up to number `last`.
pub view ConfirmButton(card: MatchCard, last: Int, showing: track_showing, has_just_moved: Bool) {
  task remember {
    restart on card.version

    note_drawn(card.version)
  }

  fn press() {
    (version, is_every_game) = (copy card.version, last == numbering.last_entered(card))
    if needs_another_look(version, showing.since) {
      note_warned(version)
      showing.start_over()

      // The press may have been meant for another match, so it's told which one this is about.
      which = if has_just_moved { wording.pairing(card) } else { "This match" }
      fail calls.invalid("{which} has changed since you first saw it. Have another look.")
    }

    if has_just_moved {
      fail calls.invalid("The list has just changed, so nothing was confirmed. Have another look.")
    }

    // allow(unchecked-edit): `needs_another_look` has just checked it.
    await Server.games.confirm(Seen.of(version), last) catch error {
      // The page was behind, and has caught up. The server's refusal is the warning.
      if error.code == "changed_elsewhere" { note_warned(card.version) }
      fail error
    }

    // What came with the reply may include a later change, so that has to be drawn first.
    await next_draw()
    note_confirmed(version, is_every_game)
  }

  // Stet drops the rest of a double press if its first half puts a new button in its place. So a
  // warning brings a new button, which takes over the focus. `spots` finds it by `data-confirms`.
  <button
    data-confirms={card.version.id}
    key={showing.fresh_key}
    class="primary"
    autofocus={showing.has_warned}
    on.click={await press()}
  >
    "Confirm"
  </button>
}

// ## Whether the match has changed
// `calls.deciding_on` won't do for this, since time and other decisions use up its warning.

// Lasts for as long as a match's waiting games stay on the screen, with or without a Confirm.
pub helper track_showing(version: Version) {
  var first_revision = version.revision
  var warnings = 0

  pub live since: Int = @first_revision
  pub live has_warned: Bool = @warnings > 0

  // Whatever is keyed by this starts over when Confirm gives its warning.
  pub live fresh_key: Int = @warnings

  pub fn start_over() { @warnings += 1 }
}

// Each of these is one of a match's revisions.
data Offer {
  checked: Int,    // The one that Confirm was first offered for, or last pressed for.
  own_until: Int,  // Every change from there up to this one was made from this page.
  last_drawn: Int,
}

fn Offer.new(revision: Int) -> Offer {
  Offer { checked: revision, own_until: revision, last_drawn: revision }
}

// By match. An offer outlasts its screen, until the person confirms every game that's waiting.
var offers = Map<Text, Offer>()

// A person's own changes are let through only if they've been made since the games came on the
// screen, which was at revision `shown_since`. app.stet claims that every Confirm asks this first.
pub fn needs_another_look(version: Version, shown_since: Int) -> Bool {
  offer = @offers.get(version.id) else return false
  version.revision != offer.own_until or offer.checked < shown_since
}

fn note_drawn(version: Version) {
  @offers.get_or_insert(version.id, Offer(version.revision)).last_drawn = version.revision
}

fn note_warned(version: Version) { @offers[version.id] = Offer(version.revision) }

fn note_confirmed(version: Version, is_every_game: Bool) {
  if is_every_game and @offers.get(version.id)?.last_drawn == version.revision {
    _ = @offers.swap_remove(version.id)
  } else {
    @offers[version.id] = Offer(version.revision + 1)
  }
}

// Sends a change that the person is making, so that it won't stop their Confirm. If it's saved, it
// has given the match its next revision, whatever else comes with the reply.
pub fn own_change<E>(seen: Seen<Version>, send: fn(Seen<Version>) fails E) {
  Version { id, revision } = copy seen.value
  await send(seen)
  if edit @offers.get(id) is some(offer) and offer.own_until == revision { offer.own_until += 1 }
}

// ## Whether the button has just moved

// For a screen that lists several matches, where a press may have been meant for what was in that
// spot before. `screen` is a name that no other screen uses.
pub helper watch_moves(screen: HtmlName, cards: List<MatchCard>) {
  // The screen has to give this id to an element that it always draws. Until that's in the
  // document, the screen is only being opened, and nothing on it has moved.
  pub live marker_id: HtmlName = screen

  pub fn has_just_moved(id: Str) -> Bool { settle.running_for(id) }

  action settle(id: Text) {
    restart if running for id

    await sleep(1s)
  }

  // This starts before the change is drawn. It measures, since a Confirm can move with no change
  // above it, as when the page gets shorter while it's scrolled to its foot.
  task compare {
    restart on cards

    // A var couldn't tell, since a screen also starts over when Back brings it up to date.
    is_opening = document.get_element_by_id(@marker_id) is none
    if is_opening { return }

    before = spots()
    await next_draw()
    for id, spot in spots() {
      if before.get(id) != spot { settle(id) }
    }
  }
}

// By match, where its Confirm is in the window.
fn spots() -> Map<Text, (F64, F64)> {
  Map.of(document.query_selector_all("button[data-confirms]"), button => {
    box = button.get_bounding_client_rect()
    (
      button.get_attribute("data-confirms") else panic("it was found by that"),
      (box.x.round(), box.y.round()),
    )
  })
}
