// When a press of Confirm counts, and when it's stopped so that the person looks again.
// moving.tests has the presses that come just after the button has moved.
import random
import test_server { NetworkMode }
import test_tabs { BrowserTab, css }
import server/scenarios { becomes_true, wait }
import ../share/game { Side, played }
import ./account { joined, sign_in_by_form, signed_in }
import ./cafe { Board, ann_and_bo, entered_against, five_games, start_match }
import ./games
import ./main { play }

with scenarios, test_tabs

fn Board.expect_stop(self, tab: BrowserTab, button: Str) {
  before = @card()
  tab.click(button)
  expect @card() == before and tab.has_text(css("[role=alert]"), "another look")
}

// The first press counts nothing, and the next makes it `score`.
fn Board.expect_one_stop(self, tab: BrowserTab, button: Str, score: (Int, Int)) {
  @expect_stop(tab, button)
  tab.click(button)
  expect @score() == score and tab.count(css("[role=alert]")) == 0
}

// ## Someone else's change

test "Confirm is stopped once if the game was swapped while the screen was away" {
  play(() => {
    board = ann_and_bo()
    board.enter(played("", :white))
    tab = board.black.open_tab(board.address())
    tab.hide()
    board.withdraw(board.white, board.first())
    board.enter(played("w", :white, :gammon))
    tab.show()
    tab.click("Confirm")
    expect tab.has_text(css("body"), "changed") and board.score() == (0, 0)
    tab.click("Confirm")
    expect board.score() == (4, 0)
  })
}

test "Confirm is stopped once if the game was swapped while the screen followed along" {
  play(() => {
    board = ann_and_bo()
    board.enter(played("", :white))
    tab = board.black.open_tab(board.address())
    board.withdraw(board.white, board.first())
    expect becomes_true(15s, () => not tab.is_visible("Confirm"))
    board.enter(played("wb", :white, :gammon))
    expect becomes_true(15s, () => tab.is_visible("Confirm"))
    tab.click("Confirm")
    expect board.score() == (0, 0) and tab.has_text(css("body"), "changed")
    tab.click("Confirm")
    expect board.score() == (8, 0)
  })
}

test "a player confirms up to a chosen game, and the choice doesn't grow when another is entered" {
  address = each("/", "match")
  play(() => {
    board = ann_and_bo(5)
    board.enter_all(five_games()[..4])
    bo = board.black.open_tab(if address == "/" { "/" } else { board.address() })
    bo.type("Which games", "games 1 and 2")
    board.enter(five_games()[4])
    wait(3s)
    bo.click("Confirm")
    expect board.score() == (0, 0) and bo.has_text(css("body"), "changed")
    bo.click("Confirm")
    expect board.score() == (2, 1)
    if address == "/" { wait(1s) }  // Confirm has moved up the list.
    bo.click("Confirm")
    expect board.score() == (6, 2)
  })
}

test "after some games are confirmed, Confirm is still stopped if the rest are swapped" {
  play(() => {
    board = ann_and_bo(11)
    board.enter_all([played("", :white), played("", :white)])
    bo = board.black.open_tab(board.address())
    bo.type("Which games", "game 1")
    bo.click("Confirm")
    board.withdraw(board.white, 2)
    wait(3s)
    board.enter(played("wb", :white, :gammon))
    wait(3s)
    bo.click("Confirm")
    expect board.score() == (1, 0) and bo.has_text(css("body"), "changed")
    bo.click("Confirm")
    expect board.score() == (9, 0)
  })
}

test "the warning outlasts eleven minutes and a Confirm in another match" {
  is_at_desk = each(false, true)
  play(() => {
    bo = joined("Bo")
    (anns, cys) = (entered_against(bo, "Ann"), entered_against(bo, "Cy"))
    tab = if is_at_desk { signed_in("owner").open_tab("/disputes") } else { bo.open_tab("/") }
    anns.swap()
    wait(11m)
    tab.click(cys.button())
    expect cys.score() == (1, 0)
    wait(2s)
    anns.expect_one_stop(tab, anns.button(), (8, 0))
  })
}

test "the warning outlasts a lost reply to a Confirm of an earlier game" {
  play(() => {
    board = ann_and_bo(7)
    board.enter_all([played("", :white), played("", :white)])
    tab = board.black.open_tab(board.address())
    tab.type("Which games", "game 1")
    tab.set_network(:lost_reply(1))
    tab.click("Confirm")
    wait(300ms)
    board.swap(number: 2)
    wait(20s)
    expect board.score() == (1, 0)
    board.expect_one_stop(tab, "Confirm", (9, 0))
  })
}

// A change of password on another device ends every other session.
fn end_session(name: Str, tab: BrowserTab) {
  signed_in(name).send(Server.account.change_password("a-password", "a-password"))
  tab.hide()
  tab.show()
  wait(3s)
  expect tab.is_visible("Your session has ended.")
}

test "the warning outlasts signing in again" {
  play(() => {
    board = entered_against(joined("Bo"), "Ann")
    tab = board.black.open_tab("/")
    end_session("Bo", tab)
    board.swap()
    sign_in_by_form(tab, "Bo", "a-password")
    wait(2s)
    board.expect_one_stop(tab, "Confirm", (8, 0))
  })
}

test "the warning outlasts a slow withdrawal in another match" {
  play(() => {
    bo = joined("Bo")
    (anns, cys) = (entered_against(bo, "Ann"), entered_against(bo, "Cy"))
    bo.send(Server.games.enter(cys.seen(), played("", :black)))
    tab = bo.open_tab("/")
    tab.set_network(:late_request(2s))
    tab.click("Withdraw game 2")
    wait(1s)
    anns.swap()
    wait(12s)
    expect cys.waiting().size == 1
    anns.expect_one_stop(tab, anns.button(), (8, 0))
  })
}

test "the warning outlasts a dispute of another game" {
  is_on_first_screen = each(false, true)
  play(() => {
    board = ann_and_bo(7)
    board.enter_all([played("", :white), played("", :white)])
    tab = board.black.open_tab(if is_on_first_screen { "/" } else { board.address() })
    tab.click("Dispute game 2")
    tab.type("Reason", "I had a checker off.")
    board.replace(board.white, 1, played("w", :white, :gammon))
    wait(3s)
    for _ in 0..2 { tab.click("Dispute this game") }
    expect board.card().stage is :disputed
    wait(2s)
    board.expect_one_stop(tab, "Confirm", (4, 0))
  })
}

test "both halves of a double click or tap are the one press that's stopped" {
  (has_left, is_tap) = (each(false, true), each(false, true))
  play(() => {
    board = entered_against(joined("Bo"), "Ann")
    tab = board.black.open_tab(board.address())
    if has_left { tab.click("Ranking") }
    board.swap()
    if has_left { tab.back() }
    wait(3s)
    if is_tap {
      tab.tap("Confirm")
      wait(200ms)
      tab.tap("Confirm")
    } else {
      tab.double_click("Confirm")
    }

    expect board.score() == (0, 0)
    wait(1s)
    tab.click("Confirm")
    expect board.score() == (8, 0)
  })
}

test "the keyboard stays on a Confirm that was stopped" {
  play(() => {
    board = entered_against(joined("Bo"), "Ann")
    tab = board.black.open_tab(board.address())
    board.swap()
    wait(3s)
    tab.press_in("Confirm", "enter")
    expect board.score() == (0, 0)
    wait(1s)
    tab.press("enter")
    expect board.score() == (8, 0)
  })
}

test "a Confirm that was stopped has warned them for Dispute too" {
  play(() => {
    board = entered_against(joined("Bo"), "Ann")
    tab = board.black.open_tab(board.address())
    board.swap()
    wait(3s)
    board.expect_stop(tab, "Confirm")
    tab.click("Dispute game 1")
    tab.type("Reason", "It was 1.")
    tab.click("Dispute this game")
    expect board.card().stage is :disputed
  })
}

test "a Confirm in one match doesn't use up Dispute's warning about another" {
  play(() => {
    bo = joined("Bo")
    (anns, cys) = (entered_against(bo, "Ann"), entered_against(bo, "Cy"))
    tab = bo.open_tab("/")
    tab.set_network(:late_reply(1s))
    tab.click(cys.button())
    anns.swap()
    wait(5s)
    tab.click(anns.button(label: "Dispute"))
    tab.type("Reason", "It was 1.")
    tab.click("Dispute this game")
    expect anns.card().stage is :waiting and tab.has_text(css("dialog"), "changed")
  })
}

test "a reloaded page starts afresh" {
  play(() => {
    board = entered_against(joined("Bo"), "Ann")
    tab = board.black.open_tab("/")
    board.swap()
    wait(3s)
    tab.reload()
    tab.click("Confirm")
    expect board.score() == (8, 0)
  })
}

// ## Every place that has a Confirm

type Place = opponents_match | opponents_home | owners_match | owners_desk

fn open_place(board: Board, place: Place) -> BrowserTab {
  match place {
    :opponents_match => board.black.open_tab(board.address())
    :opponents_home => board.black.open_tab("/")
    :owners_match => signed_in("owner").open_tab(board.address())
    :owners_desk => signed_in("owner").open_tab("/disputes")
  }
}

type Switch = swapped | swapped_twice | next_game | disputed | added | added_to_several

// The pauses let a screen that's following draw each step.
fn switch_game(board: Board, switch: Switch) {
  if switch is :disputed { return board.dispute(board.black, board.first()) }

  if switch is :added | :added_to_several {
    board.enter(played("wb", :white, :gammon))
    return wait(3s)
  }

  for _ in 0..if switch is :swapped_twice { 2 } else { 1 } {
    if switch is :next_game {
      board.confirm(board.black, board.first())
    } else {
      board.withdraw(board.white, board.first())
    }

    wait(3s)
    board.enter(played("wb", :white, :gammon))
    wait(3s)
  }
}

test "wherever it's pressed, Confirm is stopped once after any change by someone else" {
  (place, switch, is_hidden) = (each(Place.all), each(Switch.all), each(false, true))

  // A disputed game leaves the first screen.
  if place is :opponents_home and switch is :disputed { return }
  play(() => {
    board = ann_and_bo(25)
    board.enter(played("", :white))
    if switch is :added_to_several { board.enter(played("", :white)) }
    tab = open_place(board, place)
    if is_hidden { tab.hide() }
    switch_game(board, switch)
    tab.show()
    wait(3s)

    waiting = board.waiting()
    tab.click("Confirm")
    expect not waiting.is_empty()
      and board.waiting() == waiting
      and tab.has_text(css("body"), "changed")
    tab.click("Confirm")
    expect board.card().waiting.is_empty()
  })
}

test "and one press is enough for each game that nobody changes" {
  place = each(Place.all)
  play(() => {
    board = ann_and_bo()
    tab = open_place(board, place)
    for points in 1..=3 {
      board.enter(played("", :white))
      wait(3s)
      tab.click("Confirm")
      expect board.score() == (points, 0)
    }
  })
}

// ## A person's own change

type OwnChange = enter | replace | withdraw | dispute | correct | throw_out

// The owner rules on game 1, and Bo makes any other change.
fn make(tab: BrowserTab, change: OwnChange) {
  presses: [Str] = match change {
    :enter => ["Bo won", "Enter the game"]
    :replace => ["Replace game 3", css("dialog input"), "Replace the game"]
    :withdraw => ["Withdraw game 3"]
    :dispute => ["Dispute game 2", "Reason", "Dispute this game"]
    :correct => ["Correct it", "Reason", "Count this instead"]
    :throw_out => ["Throw it out", "Reason", "Throw out this game"]
  }

  for target in presses {
    if target == "Reason" { tab.type(target, "I saw it.") } else { tab.click(target) }
  }
}

type Setting = same_screen | screen_opened_again | other_device

test "a person's own change stops nothing, so long as it's made on the screen that's showing" {
  (change, setting) = (each(OwnChange.all), each(Setting.all))
  play(() => {
    board = ann_and_bo(7)
    board.enter_all([played("", :white), played("", :white)])
    board.black.send(Server.games.enter(board.seen(), played("", :black)))
    name = if change is :correct | :throw_out { "owner" } else { "Bo" }
    (tab, before) = (signed_in(name).open_tab(board.address()), board.card())
    make(
      if setting is :other_device {
        signed_in(name).open_tab(board.address(), browser: "phone")
      } else {
        tab
      },
      change,
    )

    expect board.card() != before
    if setting is :screen_opened_again {
      tab.click("Ranking")
      tab.back()
    }

    wait(3s)
    if setting is not :same_screen { board.expect_stop(tab, "Confirm") }
    first = board.first()
    tab.click("Confirm")
    expect board.first() > first
  })
}

// ## Any evening

// What an open page owes its reader in one match, by the words of NOTES.md alone.
data Watched {
  board: Board,
  was_offered: Bool = false,
  is_owed_a_stop: Bool = false,
  may_be_stopped: Bool = false,
}

// Bo or the owner has one tab open, and two matches to look after.
data Evening { name: Text, tab: BrowserTab, matches: List<Watched>, dice: random.Rng }

// The selector for what the screen has of a match's waiting games.
fn Evening.panel(self, at: Int) -> Text {
  board = @matches[at].board
  if @tab.address() == board.address() { ".waiting" } else { board.listed() }
}

fn Evening.confirm_button(self, at: Int) -> Text { css("{@panel(at)} button", text: "Confirm") }

// Lets the page catch up, and notes where it offers Confirm.
fn Evening.settle(edit self, time: Duration) {
  wait(time)
  for at in 0..@matches.size {
    if @tab.is_visible(@confirm_button(at)) { @matches[at].was_offered = true }
  }
}

// The opponent enters, withdraws or replaces a game.
fn Evening.meddle(edit self, at: Int) {
  board = copy @matches[at].board
  count = board.waiting().size
  number = board.first() + @dice.below(max(1, count))
  if count == 0 or (count < 3 and @dice.below(2) == 0) {
    board.enter(played("", :white))
  } else if @dice.below(4) == 0 or board.card().stage is :disputed {
    board.withdraw(board.white, number)
  } else {
    board.replace(board.white, number, played("", Side.all[@dice.below(2)]))
  }

  if @matches[at].was_offered { @matches[at].is_owed_a_stop = true }
}

// Presses a button, and returns whether that changed the match. The reply may be lost or late, and
// an opponent then changes either match before it comes.
fn Evening.press(edit self, at: Int, button: Str) -> Bool {
  (board, is_slow) = (copy @matches[at].board, @dice.below(2) == 0)
  before = board.card()
  if is_slow {
    trouble = [NetworkMode.lost_reply(1), :late_reply(1500ms)][@dice.below(2)]
    @tab.set_network(trouble, optional: true)  // A press that's stopped sends nothing.
  }

  @tab.click(button)
  is_saved = board.card() != before
  if is_saved and is_slow { @meddle(@dice.below(2)) }
  @settle(10s)
  @tab.set_network(:ok)
  is_saved
}

fn Evening.confirm(edit self, at: Int) {
  if not @tab.is_visible(@confirm_button(at)) { return }
  was = copy @matches[at]
  beyond_waiting = was.board.first() + was.board.waiting().size
  @matches[at] = Watched { board: was.board, was_offered: true }
  has_counted = @press(at, @confirm_button(at))
  if was.is_owed_a_stop {
    expect not has_counted and @tab.has_text(css("[role=alert]"), "another look")
  } else {
    expect has_counted or was.may_be_stopped
  }

  // They've confirmed every game, so the next is a first offer. But if that was entered before the
  // reply came, the page may never have shown the match without Confirm.
  if was.board.first() == beyond_waiting {
    is_offered = @tab.is_visible(@confirm_button(at))
    @matches[at] = Watched { board: was.board, was_offered: is_offered, may_be_stopped: is_offered }
  }
}

// The owner throws out the first game, or Bo disputes the last, pressing again if they're asked to.
fn Evening.object(edit self, at: Int) {
  (opener, accept) = if @name == "owner" {
    (css("{@panel(at)} button", text: "Throw it out"), "Throw out this game")
  } else {
    (css("{@panel(at)} .game:last-child button", text: "Dispute"), "Dispute this game")
  }

  if not @tab.is_visible(opener) { return }
  @tab.click(opener)
  @tab.type("Reason", "I saw it.")
  expect @press(at, accept) or @press(at, accept)
  @matches[at].may_be_stopped = true  // It is if they leave this screen first.
}

// Goes by links, so that the page isn't loaded again.
fn Evening.open_list(self) {
  @tab.click(css(if @name == "owner" { `nav [href="/disputes"]` } else { `nav [href="/"]` }))
}

fn Evening.take_a_step(edit self) {
  at = @dice.below(2)
  match @dice.below(16) {
    0..=3 => @meddle(at)
    4..=8 => @confirm(at)
    9 | 10 => @object(at)
    11 => wait(11m)
    12 => {
      end_session(@name, @tab)
      @meddle(at)
      sign_in_by_form(@tab, @name, "a-password")
    }
    13 => {
      @tab.click("Matches")
      @tab.click(css(`[href="` + @matches[at].board.address() + `"]`))
    }
    14 => {
      @tab.click("Ranking")
      @meddle(at)
      @open_list()
    }
    else => @open_list()
  }

  @settle(3s)
}

// The seeds are few because an evening takes some seconds in Chromium, where the page has a layout.
test "whatever comes between, Confirm is stopped just once after someone else's change" {
  set_time_limit(5m)
  (name, seed) = (each("Bo", "owner"), each(0..10))
  play(() => {
    bo = joined("Bo")
    matches = ["Ann", "Cy"].map(it => Watched { board: start_match(joined(it), bo, 25) })
    var evening = Evening {
      name,
      tab: signed_in(name).open_tab("/"),
      matches,
      dice: random.new(u64(seed)),
    }

    evening.open_list()
    for _ in 0..30 { evening.take_a_step() }
  })
}
