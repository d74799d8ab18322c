import test_tabs { css }
import server/scenarios { wait }
import ../share/game { played }
import ./account { joined, signed_in }
import ./cafe { ann_and_bo, five_games, five_waiting, last_line, prospects_shown, start_match }
import ./games
import ./main { play }
import ./people { invited }

with scenarios

test "the owner's correction counts at once, and has to obey the Crawford rule too" {
  play(() => {
    (board, owner) = (ann_and_bo(), signed_in("owner"))
    board.quarrel(played("w", :white))
    owner.send(Server.rulings.correct(board.seen(), played("w", :black, :gammon), "I saw it."))
    expect board.score() == (0, 4) and board.card().stage is :playing

    board.quarrel(played("", :white))
    expect owner.send(Server.rulings.correct(board.seen(), played("w", :white), "No.")) fails e
      and e.message.starts_with("Nobody may double")
  })
}

test "a correction takes the first impossible game with it, and all after that" {
  (corrected, score, kept) = each(
    (played("", :black, :gammon), (2, 3), 1),
    (played("w", :white, :gammon), (6, 1), 0),
    (played("", :white), (3, 1), 2),
  )
  play(() => {
    board = five_waiting()
    board.confirm(board.black, 2)
    board.dispute(board.black, 3)
    signed_in("owner").send(Server.rulings.correct(board.seen(), corrected, "I saw it."))
    expect board.score() == score and board.waiting() == five_games()[3..3 + kept]
    expect board.card().stage == if kept == 0 { :finished } else { :waiting }
  })
}

test "so does throwing a game out, even if the games after the impossible one could be played" {
  play(() => {
    board = ann_and_bo(5)
    board.play([played("w", :white, :gammon)])
    board.enter_all([played("", :black), played("b", :black), played("", :black)])
    signed_in("owner").send(Server.rulings.throw_out(board.seen(), "It wasn't played."))
    expect board.score() == (4, 0) and board.card().stage is :playing
  })
}

test "taking a game back reopens the match, and brings back the Crawford game" {
  play(() => {
    (board, owner) = (ann_and_bo(3), signed_in("owner"))
    board.play([played("w", :white), played("", :white)])
    taking_back = Server.rulings.take_back(board.seen(), "Bo pressed the wrong button.")
    owner.send(taking_back)
    expect board.score() == (2, 0) and board.card().sheet.is_crawford_next()
    expect owner.send(taking_back) fails e and e.code == "changed_elsewhere"
  })
}

test "an owner can't rule on their own match, and a second owner can" {
  play(() => {
    board = start_match(signed_in("owner"), joined("Bo"), 5)
    board.quarrel(played("", :white))
    correcting = Server.rulings.correct(board.seen(), played("", :white, :gammon), "I say so.")
    expect board.white.send(correcting) fails e
      and e.message == "Only an owner who isn't playing can do that."
    invited("Di", :owner).0.send(correcting)
    expect board.score() == (2, 0)
  })
}

// ## Through the page

test "the owner corrects a disputed game, and the players read why" with test_tabs {
  play(() => {
    board = ann_and_bo()
    board.quarrel(played("b", :white, :gammon), reason: "I had a checker off.")
    tab = signed_in("owner").open_tab("/disputes")
    expect tab.texts(css("q")) == ["I had a checker off."]
    tab.click("Correct it")
    expect tab.is_visible("Ann wins 4 points with a gammon. That would make it 4–0 to Ann.")
    tab.click("Gammon, worth twice as much")
    tab.type("Reason", " ")
    tab.click("Count this instead")
    expect tab.is_visible("Say why, in up to 500 characters.")
    tab.type("Reason", "It was under the saucer.")
    tab.click("Count this instead")
    expect tab.is_visible("All is peaceful. Nobody is disputing a game.")
      and board.score() == (2, 0)
    expect board.white.open_tab(board.address()).texts(css(".alert q"))
      == ["It was under the saucer."]
    expect joined("Cy").open_tab(board.address()).count(css("q")) == 0
  })
}

test "a correction's reason can have 500 characters, however many bytes they take" with test_tabs {
  play(() => {
    board = ann_and_bo(7)
    board.enter(played("", :white))
    tab = signed_in("owner").open_tab(board.address())
    tab.click("Correct it")
    tab.click("Bo won")
    tab.type("Reason", "a".repeat(501))
    tab.click("Count this instead")
    expect tab.has_text(css("dialog"), "Say why, in up to 500 characters.")
    expect board.score() == (0, 0)
    tab.type("Reason", "\u{e9}".repeat(500))
    tab.click("Count this instead")
    expect board.score() == (0, 1)
  })
}

test "the players see a ruling until the match next changes, and then in its history"
    with test_tabs {
  play(() => {
    (board, notice) = (ann_and_bo(7), "The owner has made a ruling.")
    board.enter(played("", :white))
    signed_in("owner").send(Server.rulings.throw_out(board.seen(), "Wrong match."))
    (bo, cy) = (board.black.open_tab(board.address()), joined("Cy").open_tab(board.address()))
    expect bo.is_visible(notice) and bo.texts(css(".alert q")) == ["Wrong match."]
    expect not cy.is_visible(notice) and not cy.screen().contains("Wrong match.")

    board.enter(played("", :white))
    wait(3s)
    expect not bo.is_visible(notice) and bo.count(css(".alert q")) == 0
    bo.click("History")
    expect bo.texts(css(".history q")) == ["Wrong match."]
  })
}

test "the owner throws out a game, takes back another, and calls off the match" with test_tabs {
  play(() => {
    board = ann_and_bo()
    board.play([played("", :white), played("w", :black)])
    board.enter(played("", :white))
    tab = signed_in("owner").open_tab(board.address())
    for label in ["Throw it out", "Take back game 2", "Call off"] {
      tab.click(label)
      tab.type("Reason", "They asked me to.")
      tab.click(css("dialog .primary"))
    }

    expect tab.texts(css(".score")) == ["1", "0"] and tab.is_visible("Called off")
    tab.click("History")
    expect tab.texts(css(".history li span"))[..3]
      == ["Owner called off the match.", "Owner took back game 2.", "Owner threw out game 3."]
  })
}

test "the owner is shown which games a correction takes with it, and the history keeps them"
    with test_tabs {
  is_bos_gammon = each(true, false)
  play(() => {
    board = five_waiting()
    board.confirm(board.black, 2)
    board.dispute(board.black, 3, reason: "That's not what happened.")
    tab = signed_in("owner").open_tab("/disputes")
    tab.click("Correct it")
    expect tab.texts(css(".later-games")) == ["Games 4 and 5 will go on waiting."]
    labels: [Str] = if is_bos_gammon { ["Bo won"] } else { ["Ann doubles to 2", "Bo accepts"] }
    for label in labels { tab.click(label) }
    expect tab.texts(css(".later-games"))
      == if is_bos_gammon {
        ["This makes game 5 impossible, so game 5 will be thrown out too."]
      } else {
        ["This makes game 4 impossible, so games 4 and 5 will be thrown out too."]
      }

    tab.type("Reason", "I saw it.")
    tab.click("Count this instead")
    ann = board.white.open_tab(board.address())
    expect ann.texts(css(".alert q")) == ["I saw it."]
      and ann.has_text(css("main"), "The history has each game that was thrown out")
    fifth = "Game 5 went with the ruling: Ann wins 2 points. Bo doubled to 2, and Ann accepted."
    if is_bos_gammon {
      expect ann.texts(css(".score")) == ["2", "3"] and prospects_shown(ann) == "4 at 2–4"
      expect last_line(ann)
        == ["Owner corrected game 3: Bo wins 2 points with a gammon. No doubles.", fifth]
    } else {
      expect ann.texts(css(".score")) == ["6", "1"] and ann.is_visible("Ann wins the match")
      expect last_line(ann)[1..]
        == ["Game 4 went with the ruling: Bo wins 1 point. No doubles.", fifth]
    }
  })
}

test "the same goes for throwing a game out, and a game that arrives meanwhile isn't lost unseen"
    with test_tabs {
  play(() => {
    board = ann_and_bo(5)
    board.enter_all([
      played("", :white), played("w", :white), played("", :black), played("", :white),
    ])
    board.enter(played("", :black))
    board.confirm(board.black, 4)
    tab = signed_in("owner").open_tab(board.address())
    tab.click("Throw it out")
    tab.type("Reason", "It wasn't played.")
    board.enter_all([played("b", :black), played("", :black)])
    wait(3s)
    expect tab.has_text(
      css("dialog"),
      "This makes game 6 impossible, so games 6 and 7 will be thrown out too.",
    )
    tab.click("Throw out this game")
    expect board.waiting().size == 3 and tab.has_text(css("body"), "changed")
    tab.click("Throw out this game")
    expect board.waiting().is_empty()
      and last_line(tab) == [
        "Owner threw out game 5.",
        "It was: Bo wins 1 point. No doubles.",
        "Game 6 went with the ruling: Bo wins 2 points. Bo doubled to 2, and Ann accepted.",
        "Game 7 went with the ruling: Bo wins 1 point. No doubles.",
      ]
  })
}

test "a correction begins from a refused double that Black entered" with test_tabs {
  play(() => {
    board = ann_and_bo()
    board.black.send(Server.games.enter(board.seen(), played("wb", :black, :refused)))
    board.dispute(board.white, board.first(), reason: "Bo never redoubled.")
    tab = signed_in("owner").open_tab(board.address())
    expect tab.is_visible("Ann disputes this game.")
    tab.click("Correct it")
    expect tab.is_visible("Bo wins 2 points on a refused double. That would make it 2–0 to Bo.")
  })
}

test "a correction that was begun for one game isn't applied to the next" with test_tabs {
  play(() => {
    board = ann_and_bo(11)
    board.quarrel(played("w", :white))
    tab = signed_in("owner").open_tab(board.address())
    tab.click("Correct it")
    tab.click("Bo won")
    tab.type("Reason", "Bo won the first game.")
    tab.hide()
    board.confirm(board.black, board.first())
    board.enter(played("", :white))
    tab.show()
    wait(3s)
    for _ in 0..2 {
      if tab.is_visible("Count this instead") { tab.click("Count this instead") }
    }

    expect board.score() == (2, 0) and board.waiting() == [played("", :white)]
  })
}

test "each dialog about one game closes when the match moves on, and quotes what was typed"
    with test_tabs {
  label = each("Dispute game 2", "Correct it", "Throw it out", "Take back game 1")
  is_hidden = each(true, false)
  play(() => {
    (board, owner, is_waiting) = (ann_and_bo(), signed_in("owner"), label != "Take back game 1")
    board.play([played("", :white)])
    if is_waiting { board.enter(played("", :white)) }
    tab = (if label == "Dispute game 2" { copy board.black } else { copy owner }).open_tab(
      board.address()
    )
    tab.click(label)
    tab.type("Reason", "It was under the saucer.")

    if is_hidden { tab.hide() }
    if not is_waiting { board.enter(played("", :white)) }
    board.confirm(board.black, board.first())
    if is_waiting { board.enter(played("", :black)) }
    tab.show()
    wait(3s)
    expect tab.count(css("dialog")) == 0 and tab.screen().contains("It was under the saucer.")
  })
}
