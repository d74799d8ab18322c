// What this page has offered to confirm, so that a press is stopped if the match has changed since.
// `calls.deciding_on` won't do for that, since time and other decisions use up its warning.
import calls { Seen }
import ../../src/cards { Version }

// Each of these is one of a match's revisions.
data Offer {
  checked: Int,    // The one that Confirm was first offered for, or last pressed for.
  own_until: Int,  // Every change from there up to this one was made from this page.
  last_drawn: Int,
}

fn Offer.new(revision: Int) -> Offer {
  Offer { checked: revision, own_until: revision, last_drawn: revision }
}

// By match. An offer lasts until the person confirms every game that's waiting.
var offers = Map<Text, Offer>()

pub fn note_drawn(version: Version) {
  @offers.get_or_insert(version.id, Offer(version.revision)).last_drawn = version.revision
}

// A person's own changes are let through only if they've been made since the games came on the
// screen, which was at revision `shown_since`.
pub fn needs_another_look(version: Version, shown_since: Int) -> Bool {
  offer = @offers.get(version.id) else return false
  version.revision != offer.own_until or offer.checked < shown_since
}

pub fn note_stopped(version: Version) { @offers[version.id] = Offer(version.revision) }

// Call this once the page has drawn what came with the reply, which may include a later change.
pub fn note_confirmed(version: Version, is_every_game: Bool) {
  if is_every_game and @offers.get(version.id)?.last_drawn == version.revision {
    _ = @offers.swap_remove(version.id)
  } else {
    @offers[version.id] = Offer(version.revision + 1)
  }
}

// Sends a change that the person is making, so that it won't stop their Confirm. If it's saved, it
// has given the match its next revision, whatever else comes with the reply.
pub fn own_change<E>(seen: Seen<Version>, send: fn(Seen<Version>) fails E) {
  Version { id, revision } = copy seen.value
  await send(seen)
  if edit @offers.get(id) is some(offer) and offer.own_until == revision { offer.own_until += 1 }
}
