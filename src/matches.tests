import test_tabs { css }
import server/scenarios { anonymous }
import ./account { joined, signed_in }
import ./main { play }
import ./people { id_of, invited }

with scenarios

test "a regular starts a match, which both players then have" with test_tabs {
  play(() => {
    (ann, bo, cy) = (joined("Ann"), joined("Bo"), joined("Cy"))
    tab = ann.open_tab("/")
    tab.click("New match")
    tab.type("Opponent", "Bo")
    tab.type("Points to win", "26")
    tab.click("Start the match")
    expect tab.is_visible("Play to between 1 and 25 points.")
    tab.type("Points to win", "7")
    tab.click("Start the match")
    expect tab.texts(css("li")) == ["Ann v Bo, to 7"]
    expect bo.send(Server.matches.mine()).size == 1
    expect cy.send(Server.matches.mine()).is_empty()
  })
}

test "an opponent has to be someone else who plays here" {
  play(() => {
    (owner, (ann, ann_id), (_, bo_id)) = (signed_in("owner"), invited("ann"), invited("bo"))
    owner.send(Server.people.set_disabled(bo_id, true))
    owner.send(Server.people.invite("cy", "cy@example.com", :regular))
    expect ann.send(Server.matches.opponents()).map(it => it.id) == [id_of(owner, "owner")]

    (id, reason) = each(
      (ann_id, "You can't play against yourself."),
      (bo_id, "They no longer play here."),
      (id_of(owner, "cy"), "They haven't accepted their invitation yet."),
      (Text("nobody"), "Choose one of the regulars."),
    )
    expect ann.send(Server.matches.start(id, 5)) fails e and e.message == reason
    expect anonymous().send(Server.matches.start(ann_id, 5)) fails e and e.kind is :signed_out
  })
}
