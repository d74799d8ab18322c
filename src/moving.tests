// A press on a Confirm that has only just appeared or moved may have been meant for another match.
import test_tabs { BrowserTab, css }
import server/scenarios { TestClient, becomes_true, wait }
import ../share/game { played }
import ./account { joined, signed_in }
import ./cafe { Board, entered_against, start_match }
import ./main { play }

with scenarios, test_tabs

fn open_on_phone(client: TestClient, address: Str) -> BrowserTab {
  tab = client.open_tab(address)
  tab.resize(390, 800)
  tab
}

// `becomes_true` takes steps that are too long for a rule about one second.
fn wait_to_see(tab: BrowserTab, change: fn()) {
  before = tab.screen()
  change()
  for _ in 0..100 {
    if tab.screen() != before { return }
    wait(20ms)
  }

  panic("the screen didn't change")
}

test "a Confirm that arrives where another was counts nothing for a second" {
  play(() => {
    bo = joined("Bo")
    anns = entered_against(bo, "Ann")
    cys = start_match(joined("Cy"), bo, 1)
    tab = open_on_phone(bo, "/")
    spot = tab.bounding_box("Confirm")
    wait_to_see(tab, () => cys.enter(played("", :white)))
    expect tab.bounding_box(cys.button()) == spot
    wait(100ms)
    tab.tap(cys.button())
    expect (anns.score(), cys.score()) == ((0, 0), (0, 0))
    expect tab.has_text(css("[role=alert]"), "another look")
    wait(2s)
    tab.tap(cys.button())
    expect anns.score() == (0, 0) and cys.card().sheet.winner() == :white
  })
}

test "a slow double tap counts one match's game" {
  is_at_desk = each(false, true)
  play(() => {
    bo = joined("Bo")
    (anns, cys) = (entered_against(bo, "Ann", length: 1), entered_against(bo, "Cy", length: 1))
    tab = if is_at_desk {
      open_on_phone(signed_in("owner"), "/disputes")
    } else {
      open_on_phone(bo, "/")
    }

    top = css(".roomy > :first-child button", text: "Confirm")
    tab.tap(top)
    wait(600ms)
    tab.tap(top)
    expect (anns.score(), cys.score())
      == if is_at_desk { ((1, 0), (0, 0)) } else { ((0, 0), (1, 0)) }
    expect tab.has_text(css("[role=alert]"), "another look")
  })
}

test "so it does at the foot of the desk, where the match above slides down as the page shrinks" {
  play(() => {
    bo = joined("Bo")
    boards = ["Ann", "Cy", "Di", "Eve"].map(name => entered_against(bo, name, length: 1))
    tab = open_on_phone(signed_in("owner"), "/disputes")
    tab.scroll_by(css("h1"), 0.0, 5000.0)
    wait(2s)
    spot = tab.bounding_box(boards[3].button())
    tab.tap(boards[3].button())
    wait(600ms)
    expect (tab.bounding_box(boards[2].button()).y - spot.y).abs() < 2.0
    tab.tap(boards[2].button())
    expect boards.map(it => it.score().0) == [0, 0, 0, 1]
  })
}

test "a Confirm that arrives as Back brings the screen up to date counts nothing either" {
  play(() => {
    bo = joined("Bo")
    anns = entered_against(bo, "Ann")
    tab = bo.open_tab("/")
    tab.click("Ranking")
    cys = entered_against(bo, "Cy", length: 1)
    tab.set_network(:late_reply(1500ms), only: "/_calls/matches/mine")
    tab.back()
    expect tab.is_visible(anns.button()) and not tab.is_visible(cys.button())
    expect becomes_true(5s, () => tab.is_visible(cys.button()))
    tab.click(cys.button())
    expect cys.score() == (0, 0)
  })
}

test "a press on a match that has both moved and changed says which match that is" {
  play(() => {
    bo = joined("Bo")
    (anns, _) = (entered_against(bo, "Ann"), entered_against(bo, "Cy"))
    tab = bo.open_tab("/")
    wait_to_see(tab, () => anns.swap())
    expect tab.texts(css("h3")) == ["Ann v Bo", "Cy v Bo"]
    tab.click(anns.button())
    expect tab.has_text(css("[role=alert]"), "Ann v Bo has changed since you first saw it.")
    wait(900ms)
    tab.click(anns.button())
    expect anns.score() == (0, 0)
    wait(200ms)
    tab.click(anns.button())
    expect anns.score() == (8, 0)
  })
}

test "the first Confirm to arrive on a screen counts nothing for a second" {
  is_at_desk = each(false, true)
  play(() => {
    bo = joined("Bo")
    tab = if is_at_desk { signed_in("owner").open_tab("/disputes") } else { bo.open_tab("/") }
    anns = entered_against(bo, "Ann")
    expect becomes_true(3s, () => tab.is_visible("Confirm"))
    tab.click("Confirm")
    expect anns.score() == (0, 0)
    tab.click("Ann v Bo")
    tab.click("Confirm")
    expect anns.score() == (1, 0)
  })
}

test "opening the screen stops nothing, and nor does a match that comes or goes below" {
  play(() => {
    bo = joined("Bo")
    (anns, cys) = (entered_against(bo, "Ann", length: 1), entered_against(bo, "Cy", length: 1))
    tab = signed_in("owner").open_tab("/ranking")
    tab.click(css(`nav [href="/disputes"]`))
    tab.click(cys.button())
    dis = entered_against(bo, "Di", length: 1)
    expect becomes_true(3s, () => tab.is_visible(dis.button()))
    tab.click(anns.button())
    expect (anns.score(), cys.score()) == ((1, 0), (1, 0))
  })
}

// ## Any change to a list

type ListChange = arrives | leaves | grows | is_swapped | is_disputed

fn change_list(board: Board, change: ListChange) {
  match change {
    :arrives | :grows => board.enter(played("", :white))
    :leaves => board.withdraw(board.white, 1)
    :is_swapped => board.swap()
    :is_disputed => board.dispute(board.black, 1)
  }
}

fn spot_of(tab: BrowserTab, board: Board) -> (F64, F64)? {
  if tab.count(board.button()) == 0 { return none }
  box = tab.bounding_box(board.button())
  (box.x.round(), box.y.round())
}

test "after any change to a list, a press counts only if that Confirm has stayed where it was" {
  (is_at_desk, change) = (each(false, true), each(ListChange.all))
  (width, scroll) = each((390, 0.0), (390, 5000.0), (1280, 0.0))
  play(() => {
    bo = joined("Bo")
    var others: List<Board> = [entered_against(bo, "Ann")]
    changing = start_match(joined("Cy"), bo, 7)
    if change is not :arrives { changing.enter(played("", :white)) }
    others.push(entered_against(bo, "Di"))

    tab = if is_at_desk { signed_in("owner").open_tab("/disputes") } else { bo.open_tab("/") }
    tab.resize(width, 700)
    tab.scroll_by(css("h1"), 0.0, scroll)
    wait(2s)

    // Any other change to Cy's match stops a press for its own sake.
    boards = if change is :arrives { others + [changing] } else { others }
    before = boards.map(board => spot_of(tab, board))
    wait_to_see(tab, () => change_list(changing, change))
    after = boards.map(board => spot_of(tab, board))

    for i, board in boards {
      if after[i] == before[i] { continue }
      tab.click(board.button())
      expect board.score() == (0, 0) and tab.has_text(css("[role=alert]"), "another look")
    }

    // If none has stayed, they only have to wait for the second to pass.
    stayed = List.filled_by(boards.size, i => i).first_where(i => after[i] == before[i])
    if stayed is none { wait(1s) }
    tab.click(boards[stayed else 0].button())
    expect boards[stayed else 0].score() == (1, 0)
  })
}
