// old_book/ is a data folder that the last release with one waiting game saved. Ann and Bo have:
// - a match to 7, in which her win of 1 counts, and he disputes her doubled win in game 2;
// - a match to 3, in which the gammon that he entered is waiting;
// - a match to 1, which he won.
import test_tabs { css }
import extra/data_table { Query }
import server/scenarios { kill, start, wait }
import ../share/game { played }
import ./account { signed_in }
import ./book
import ./cafe { Board }
import ./desk
import ./history { GivenReason }
import ./main { play_on }
import ./matches
import ./ranking
import ./rulings

with scenarios, test_tabs

const first_file: [u8] = embed "old_book/state.0"
const second_file: [u8] = embed "old_book/state.1"
const end_file: [u8] = embed "old_book/state.end"

// The scene is given the match to 7.
fn play_on_old_book(scene: fn(Board)) {
  files: [(Str, [u8])] = [
    ("data/state.0", first_file),
    ("data/state.1", second_file),
    ("data/state.end", end_file),
  ]
  play_on(files, () => {
    // Every scene gives its calls the same keys, so the server first has to forget the old ones.
    wait(48h)
    (white, black) = (signed_in("Ann"), signed_in("Bo"))
    card = white.send(Server.matches.mine()).first_where(it => it.sheet.length == 7)
      else panic("it's in the book")
    scene(Board { id: card.version.id, white, black })
  })
}

test "a game that was waiting or disputed in an old book stays so, with its reason" {
  play_on_old_book(board => {
    mine = board.white.send(Server.matches.mine())
    expect mine.map(it => (it.sheet.games, it.stage, it.ruling))
      == [([], :waiting, none), ([played("", :white)], :disputed, none)]
    expect mine.flat_map(
      card => card.waiting.map(it => (it.number, it.game, it.entered_by.name, it.reason))
    )
      == [
        (1, played("", :white, :gammon), "Bo", none),
        (2, played("w", :white), "Ann", some("I never accepted.")),
      ]
    expect board.white.send(Server.ranking.everyone()).map(it => (it.name, it.record.won))
      == [("Bo", 1), ("Ann", 0)]
    expect board.white.open_tab(board.address()).texts(css(".waiting q")) == ["I never accepted."]

    board.confirm(board.black, board.first())
    kill()
    start([])
    expect board.score() == (3, 0) and board.white.send(Server.matches.mine()).has(mine[0])
  })
}

test "a match from an old book goes on with games entered ahead" {
  play_on_old_book(board => {
    ann = board.white.open_tab(board.address())
    for label in ["Bo won", "Enter the game", "Bo doubles to 2", "Ann accepts", "Bo won"] {
      ann.click(label)
    }

    expect ann.texts(css(".game-number, .game q")) == ["Game 2", "I never accepted.", "Game 3"]
    left = ann.texts(css(".game-form"))

    board.confirm(board.black, 2)
    wait(3s)
    expect ann.texts(css(".score")) == ["3", "0"] and ann.texts(css(".game-form")) == left
    ann.click("Enter the game")
    expect board.waiting() == [played("", :black), played("b", :black)]

    owner = signed_in("owner")
    expect owner.send(Server.rulings.take_back(board.seen(), "Bo asked.")) fails e
      and e.message == "Settle every game that's waiting first."
    owner.send(Server.rulings.call_off(board.seen(), "They went home."))
    expect board.card().stage is :called_off and board.waiting().is_empty()
    expect owner.send(Server.desk.unsettled()).map(it => it.sheet.length) == [3]
  })
}

test "a reason that was already in an old book is found" {
  play_on_old_book(board => {
    found = board.white.send(Server.book.page(Query { search: "never accepted" }))
    expect found.rows.map(row => (row.card.version.id, row.reason))
      == [(board.id, some(GivenReason { name: "Bo", text: "I never accepted." }))]
  })
}
