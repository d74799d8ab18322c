// When a press of Confirm counts, and when it's stopped so that the person looks again.
import test_tabs { BrowserTab, css }
import server/scenarios { TestClient, wait }
import ../share/game { played }
import ./account { joined, sign_in_by_form, signed_in }
import ./cafe { Board, ann_and_bo, start_match }
import ./games
import ./main { play }

with scenarios, test_tabs

// White replaces one of their games with a gammon at a stake of 4, which is worth 8.
fn Board.swap(self, number: Int = 1) {
  @white.send(Server.games.replace(@seen(), number, played("wb", :white, :gammon)))
}

// A match to 7 with Bo, in which his opponent has entered a win of 1.
fn entered_against(bo: TestClient, name: Str) -> Board {
  board = start_match(joined(name), bo, 7)
  board.enter(played("", :white))
  board
}

// The target for a button of this match, on a screen that lists several.
fn Board.button(self, label: Str = "Confirm") -> Text {
  css(`li:has(> hgroup [href="` + @address() + `"]) button`, text: label)
}

fn Board.expect_stop(self, tab: BrowserTab, button: Str) {
  before = @card()
  tab.click(button)
  expect @card() == before and tab.has_text(css("[role=alert]"), "changed")
}

// The first press counts nothing, and the next makes it `score`.
fn Board.expect_one_stop(self, tab: BrowserTab, button: Str, score: (Int, Int)) {
  @expect_stop(tab, button)
  tab.click(button)
  expect @score() == score
}

// ## Someone else's change

test "the warning outlasts eleven minutes and a Confirm in another match" {
  is_at_desk = each(false, true)
  play(() => {
    bo = joined("Bo")
    (anns, cys) = (entered_against(bo, "Ann"), entered_against(bo, "Cy"))
    tab = if is_at_desk { signed_in("owner").open_tab("/disputes") } else { bo.open_tab("/") }
    anns.swap()
    wait(11m)
    tab.click(cys.button())
    expect cys.score() == (1, 0)
    wait(2s)
    anns.expect_one_stop(tab, anns.button(), (8, 0))
  })
}

test "the warning outlasts a lost reply to a Confirm of an earlier game" {
  play(() => {
    board = ann_and_bo(7)
    board.enter_all([played("", :white), played("", :white)])
    tab = board.black.open_tab(board.address())
    tab.type("Which games", "game 1")
    tab.set_network(:lost_reply(1))
    tab.click("Confirm")
    wait(300ms)
    board.swap(number: 2)
    wait(20s)
    expect board.score() == (1, 0)
    board.expect_one_stop(tab, "Confirm", (9, 0))
  })
}

fn end_session(client: TestClient, tab: BrowserTab) {
  expect client.post("/_calls/sign_out", "").status() == 204
  tab.hide()
  tab.show()
  wait(3s)
  expect tab.is_visible("Your session has ended.")
}

test "the warning outlasts signing in again" {
  play(() => {
    board = entered_against(joined("Bo"), "Ann")
    tab = board.black.open_tab("/")
    end_session(board.black, tab)
    board.swap()
    sign_in_by_form(tab, "Bo", "a-password")
    wait(2s)
    board.expect_one_stop(tab, "Confirm", (8, 0))
  })
}

test "the warning outlasts a slow withdrawal in another match" {
  play(() => {
    bo = joined("Bo")
    (anns, cys) = (entered_against(bo, "Ann"), entered_against(bo, "Cy"))
    bo.send(Server.games.enter(cys.seen(), played("", :black)))
    tab = bo.open_tab("/")
    tab.set_network(:late_request(2s))
    tab.click("Withdraw game 2")
    wait(1s)
    anns.swap()
    wait(12s)
    expect cys.waiting().size == 1
    anns.expect_one_stop(tab, anns.button(), (8, 0))
  })
}

test "the warning outlasts a dispute of another game" {
  is_on_first_screen = each(false, true)
  play(() => {
    board = ann_and_bo(7)
    board.enter_all([played("", :white), played("", :white)])
    tab = board.black.open_tab(if is_on_first_screen { "/" } else { board.address() })
    tab.click("Dispute game 2")
    tab.type("Reason", "I had a checker off.")
    board.white.send(Server.games.replace(board.seen(), 1, played("w", :white, :gammon)))
    wait(3s)
    for _ in 0..2 { tab.click("Dispute this game") }
    expect board.card().stage is :disputed
    wait(2s)
    board.expect_one_stop(tab, "Confirm", (4, 0))
  })
}

test "both halves of a double click or tap are the one press that's stopped" {
  (has_left, is_tap) = (each(false, true), each(false, true))
  play(() => {
    board = entered_against(joined("Bo"), "Ann")
    tab = board.black.open_tab(board.address())
    if has_left { tab.click("Ranking") }
    board.swap()
    if has_left { tab.back() }
    wait(3s)
    if is_tap {
      tab.tap("Confirm")
      wait(200ms)
      tab.tap("Confirm")
    } else {
      tab.double_click("Confirm")
    }

    expect board.score() == (0, 0)
    wait(1s)
    tab.click("Confirm")
    expect board.score() == (8, 0)
  })
}

test "a Confirm that was stopped has warned them for Dispute too" {
  play(() => {
    board = entered_against(joined("Bo"), "Ann")
    tab = board.black.open_tab(board.address())
    board.swap()
    wait(3s)
    board.expect_stop(tab, "Confirm")
    tab.click("Dispute game 1")
    tab.type("Reason", "It was 1.")
    tab.click("Dispute this game")
    expect board.card().stage is :disputed
  })
}

test "a Confirm in one match doesn't use up Dispute's warning about another" {
  play(() => {
    bo = joined("Bo")
    (anns, cys) = (entered_against(bo, "Ann"), entered_against(bo, "Cy"))
    tab = bo.open_tab("/")
    tab.set_network(:late_reply(1s))
    tab.click(cys.button())
    anns.swap()
    wait(5s)
    tab.click(anns.button(label: "Dispute"))
    tab.type("Reason", "It was 1.")
    tab.click("Dispute this game")
    expect anns.card().stage is :waiting and tab.has_text(css("dialog"), "changed")
  })
}

test "a reloaded page starts afresh" {
  play(() => {
    board = entered_against(joined("Bo"), "Ann")
    tab = board.black.open_tab("/")
    board.swap()
    wait(3s)
    tab.reload()
    tab.click("Confirm")
    expect board.score() == (8, 0)
  })
}

// ## A person's own change

type OwnChange = enter | replace | withdraw | dispute | correct | throw_out

// The owner rules on game 1, and Bo makes any other change.
fn make(tab: BrowserTab, change: OwnChange) {
  presses: [Str] = match change {
    :enter => ["Bo won", "Enter the game"]
    :replace => ["Replace game 3", css("dialog input"), "Replace the game"]
    :withdraw => ["Withdraw game 3"]
    :dispute => ["Dispute game 2", "Reason", "Dispute this game"]
    :correct => ["Correct it", "Reason", "Count this instead"]
    :throw_out => ["Throw it out", "Reason", "Throw out this game"]
  }

  for target in presses {
    if target == "Reason" { tab.type(target, "I saw it.") } else { tab.click(target) }
  }
}

type Setting = same_screen | screen_opened_again | other_device

test "a person's own change stops nothing, so long as it's made on the screen that's showing" {
  (change, setting) = (each(OwnChange.all), each(Setting.all))
  play(() => {
    board = ann_and_bo(7)
    board.enter_all([played("", :white), played("", :white)])
    board.black.send(Server.games.enter(board.seen(), played("", :black)))
    name = if change is :correct | :throw_out { "owner" } else { "Bo" }
    (tab, before) = (signed_in(name).open_tab(board.address()), board.card())
    make(
      if setting is :other_device {
        signed_in(name).open_tab(board.address(), browser: "phone")
      } else {
        tab
      },
      change,
    )

    expect board.card() != before
    if setting is :screen_opened_again {
      tab.click("Ranking")
      tab.back()
    }

    wait(3s)
    if setting is not :same_screen { board.expect_stop(tab, "Confirm") }
    first = board.first()
    tab.click("Confirm")
    expect board.first() > first
  })
}
