// Notices when a change to a list of matches puts a Confirm somewhere new, where a press may have
// been meant for what was there before.
import browser
import ../../src/cards { MatchCard }

// `screen` is the id of an element that only this screen has.
pub helper watch(screen: Str, cards: List<MatchCard>) {
  pub fn has_just_moved(id: Str) -> Bool { settle.running_for(id) }

  action settle(id: Text) {
    restart if running for id

    await sleep(1s)
  }

  // This starts before the change is drawn. It measures, since a Confirm can move with no change
  // above it, as when the page gets shorter while it's scrolled to its foot.
  task compare {
    restart on cards

    // It asks the document, since a screen also starts over when Back brings it up to date.
    is_opening = document.get_element_by_id(screen) is none
    if is_opening { return }

    before = spots()
    await next_draw()
    for id, spot in spots() {
      if before.get(id) != spot { settle(id) }
    }
  }
}

// By match, where its Confirm is in the window.
fn spots() -> Map<Text, (F64, F64)> {
  Map.of(document.query_selector_all("button[data-confirms]"), button => {
    box = button.get_bounding_client_rect()
    (
      button.get_attribute("data-confirms") else panic("it was found by that"),
      (box.x.round(), box.y.round()),
    )
  })
}
