// Nobody rules on their own match, so the words about a match depend on who the owners are.
import test_tabs { css }
import server/scenarios { anonymous, becomes_true, checkpoint }
import ../share/game { played }
import ./account { joined, mailed_code, signed_in }
import ./cafe { start_match }
import ./games
import ./main { play }
import ./matches
import ./people
import ./reset
import ./rulings

with scenarios, test_tabs

const must_agree = "The two players have to agree, unless another owner is appointed."

test "the only owner's match promises a ruling just while there's another owner to make it" {
  is_cy_disabled = each(true, false)
  play(() => {
    board = start_match(signed_in("owner"), joined("Bo"), 5)
    owner = copy board.white
    board.black.send(Server.games.enter(board.seen(), played("", :black)))
    tabs = [owner.open_tab(board.address()), board.black.open_tab(board.address())]
    for tab in tabs {
      expect tab.has_text(css(".waiting"), "It counts once Owner confirms it.")
    }

    tabs[0].click("Dispute")
    expect tabs[0].texts(css("dialog p")) == ["Say what really happened. {must_agree}"]
    tabs[0].type("Reason", "I won that.")
    tabs[0].click("Dispute this game")
    expect becomes_true(3s, () => tabs.all(it => it.is_visible(must_agree)))

    since = checkpoint()
    cy_id = owner.send(Server.people.invite("Cy", "cy@example.com", :owner))
    expect scenarios.consistently(5s, () => tabs.all(it => it.is_visible(must_agree)))

    anonymous().send(Server.reset.set_password(mailed_code("Cy", since), "a-password"))
    promise = "The owner will settle it, unless Bo withdraws the game first."
    expect becomes_true(3s, () => tabs.all(it => it.is_visible(promise)))
    expect not tabs.any(it => it.is_visible(must_agree))

    if is_cy_disabled {
      owner.send(Server.people.set_disabled(cy_id, true))
      expect becomes_true(3s, () => tabs.all(it => it.is_visible(must_agree)))
      expect not tabs.any(it => it.is_visible(promise))
    } else {
      signed_in("Cy").send(Server.rulings.correct(board.seen(), played("", :white), "I saw it."))
      expect board.score() == (1, 0)
    }
  })
}
