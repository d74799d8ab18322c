import ./game { played }
import ./sheet { sheet_of }

// As the first game of a long match.
fn alone(game: Game) -> Sheet { sheet_of(25, [game]) }

fn gain_of(game: Game, side: Side) -> Int? { acceptance(alone(game), 0, side)?.gain() }

test "accepting is measured against the stake that refusing would have paid" {
  expect gain_of(played("w", :black), :black) == 3
  expect gain_of(played("w", :black, :gammon), :black) == 5
  expect gain_of(played("w", :white), :black) == -1
  expect gain_of(played("w", :white, :gammon), :black) == -3
}

test "a redouble is measured against the stake of 2 that came before it" {
  expect gain_of(played("wb", :white), :white) == 6
  expect gain_of(played("wb", :white), :black) == -3
}

test "offering a double or refusing one isn't accepting it" {
  expect gain_of(played("w", :white), :white) is none
  expect gain_of(played("w", :white, :refused), :black) is none
  expect gain_of(played("wb", :black, :refused), :white) is none
  expect gain_of(played("", :white), :black) is none
}

test "a game counts once for someone who accepts twice in it" {
  var figures = Figures {}
  figures.add_games(alone(played("wbw", :black)), :black)
  expect figures == Figures { accepted: 2, points: 8, gain: 9, offered: 1 }
}

test "accepting a double and then refusing the next has a figure for each" {
  var white = Figures {}, black = Figures {}
  white.add_games(alone(played("wbw", :white, :refused)), :white)
  black.add_games(alone(played("wbw", :white, :refused)), :black)
  expect white == Figures { accepted: 1, points: 4, gain: 6, offered: 2, collected: 4 }
  expect black == Figures { accepted: 1, points: -4, gain: -3, refused: 1, paid: 4, offered: 1 }
}
