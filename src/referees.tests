// Nobody rules on their own match, so the words about a match depend on who the owners are.
import test_tabs { BrowserTab, css }
import server/scenarios { TestClient, anonymous, becomes_true, checkpoint }
import ../share/game { played }
import ./access { Action }
import ./account { joined, mailed_code, signed_in }
import ./cafe { Board, send_action, start_match }
import ./games
import ./main { play }
import ./matches
import ./people { invited }
import ./reset
import ./rulings

with scenarios, test_tabs

const must_agree = "The two players have to agree, unless another owner is appointed."

test "the only owner's match promises a ruling just while there's another owner to make it" {
  is_cy_disabled = each(true, false)
  play(() => {
    board = start_match(signed_in("owner"), joined("Bo"), 5)
    owner = copy board.white
    board.black.send(Server.games.enter(board.seen(), played("", :black)))
    tabs = [owner.open_tab(board.address()), board.black.open_tab(board.address())]
    for tab in tabs {
      expect tab.has_text(css(".waiting"), "It counts once Owner confirms it.")
    }

    tabs[0].click("Dispute game 1")
    expect tabs[0].texts(css("dialog p"))
      == ["Game 1: Bo wins 1 point. Say what really happened. {must_agree}"]
    tabs[0].type("Reason", "I won that.")
    tabs[0].click("Dispute this game")
    expect becomes_true(3s, () => tabs.all(it => it.is_visible(must_agree)))

    since = checkpoint()
    cy_id = owner.send(Server.people.invite("Cy", "cy@example.com", :owner))
    expect scenarios.consistently(5s, () => tabs.all(it => it.is_visible(must_agree)))

    anonymous().send(Server.reset.set_password(mailed_code("Cy", since), "a-password"))
    promise = "The owner will settle it, unless Bo withdraws or replaces the game first."
    expect becomes_true(3s, () => tabs.all(it => it.is_visible(promise)))
    expect not tabs.any(it => it.is_visible(must_agree))

    if is_cy_disabled {
      owner.send(Server.people.set_disabled(cy_id, true))
      expect becomes_true(3s, () => tabs.all(it => it.is_visible(must_agree)))
      expect not tabs.any(it => it.is_visible(promise))
    } else {
      signed_in("Cy").send(Server.rulings.correct(board.seen(), played("", :white), "I saw it."))
      expect board.score() == (1, 0)
    }
  })
}

// ## All that's said about a match

// The first owner plays Bo. This is who else the café has.
table Others     | can_rule: Bool {
  nobody         | false
  staff          | false
  invited_owner  | false
  disabled_owner | false
  demoted_owner  | false
  bo_as_owner    | false
  owner          | true
  enabled_owner  | true
}

fn owner_and_bo(others: Others) -> Board {
  (owner, (bo, bo_id)) = (signed_in("owner"), invited("Bo"))
  match others {
    :nobody => {}
    :staff => _ = invited("Cy", :staff)
    :invited_owner => _ = owner.send(Server.people.invite("Cy", "cy@example.com", :owner))
    :demoted_owner => owner.send(Server.people.set_role(invited("Cy", :owner).1, :staff))
    :bo_as_owner => owner.send(Server.people.set_role(bo_id, :owner))
    :owner => _ = invited("Cy", :owner)
    :disabled_owner | :enabled_owner => {
      cy_id = invited("Cy", :owner).1
      owner.send(Server.people.set_disabled(cy_id, true))
      if others is :enabled_owner { owner.send(Server.people.set_disabled(cy_id, false)) }
    }
  }

  start_match(owner, bo, 3)
}

// Each line of the match's screen and the first screen, with all that opens on them, and each
// refusal that this person could get.
fn all_told(board: Board, client: TestClient, tab: BrowserTab) -> List<Text> {
  var told = List<Text>()
  for address in [board.address(), "/"] {
    tab.visit(address)
    for label in ["House rules", "History"] {
      if tab.is_visible(label) { tab.click(label) }
    }

    told.append(tab.screen().lines().map(it => Text(it)))
    for number in 1..=3 {
      if not tab.is_visible("Dispute game {number}") { continue }
      tab.click("Dispute game {number}")
      told.append(tab.texts(css("dialog :is(p, small)")))
      tab.click("Cancel")
    }
  }

  allowed = board.offered(client)
  for action in Action.all.filter(it => not allowed.has(it)) {
    told.push(send_action(client, board.seen(), action, board.first(), played("", :white)).body)
  }

  told
}

// Any mention of an owner counts, apart from these.
fn is_promise(line: Str) -> Bool {
  harmless: [Str] = [
    must_agree,
    "Only the two players and the owner can",
    "Only an owner who isn't playing can do that.",
  ]

  var rest = Text(line)
  for words in harmless { rest = rest.replace(words, "") }
  rest.contains("owner")
}

test "nobody is promised an owner's help with a match unless an owner could give it" {
  set_time_limit(5m)
  others = each(Others.all)
  play(() => {
    board = owner_and_bo(others)
    clients = [copy board.white, copy board.black, joined("Di")]
    tabs = clients.map(it => it.open_tab("/"))
    steps: [(Int, Action)] = [
      (1, :enter), (0, :dispute), (1, :withdraw), (0, :enter), (0, :enter), (1, :confirm),
      (1, :confirm),
    ]
    for (by, action) in steps {
      expect send_action(
        clients[by],
        board.seen(),
        action,
        board.first(),
        played("", :white, :gammon),
      ).status() == 200
      for i, client in clients {
        told = all_told(board, client, tabs[i])
        if others.can_rule {
          expect told.any(is_promise) and not told.any(it => it.contains(must_agree))
        } else {
          expect told.filter(is_promise) == []
        }
      }
    }
  })
}

test "the first screen says of each match whether an owner could confirm its game" {
  play(() => {
    (owner, (cy, _), bo) = (signed_in("owner"), invited("Cy", :owner), joined("Bo"))
    for rival in [bo, cy] { start_match(rival, owner, 5).enter(played("", :white)) }
    expect owner.open_tab("/").texts(css(".waiting .muted")) == [
      "Entered by Cy · now",
      "It counts once Owner confirms it.",
      "Entered by Bo · now",
      "It counts once Owner or the owner confirms it.",
    ]
  })
}

test "a refusal to call off points to the owner only if there's one who isn't playing" {
  others = each(Others.nobody, Others.owner)
  play(() => {
    board = owner_and_bo(others)
    board.play([played("", :white)])
    who = if others.can_rule { "only the owner" } else { "neither player" }
    expect board.black.send(Server.matches.cancel(board.seen())) fails e
      and e.message == "Once a match has a game in it, {who} can call it off."
  })
}
