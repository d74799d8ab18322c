// The tests write a game's doubles as letters, so "wb" is White's double and Black's redouble.
pub fn played(offers: Str, winner: Side, ending: Ending = :single) -> Game {
  sides: List<Side> = offers.bytes.map(letter => if letter == 'w' { :white } else { :black })
  Game { doubles: sides, winner, ending }
}

test "a game is worth its stake, and a gammon twice that" {
  expect played("", :white).points() == 1
  expect played("", :white, :gammon).points() == 2
  expect played("b", :white).points() == 2
  expect played("wb", :black, :gammon).points() == 8
  expect played("wbwbwb", :white, :gammon).points() == 128
}

test "a refused double pays the stake from before the offer" {
  expect played("w", :white, :refused).points() == 1
  expect played("wb", :black, :refused).points() == 2
  expect played("wbwbwb", :black, :refused).points() == 32
}

test "only the winner scores" {
  expect played("w", :black).points_for(:black) == 2
  expect played("w", :black).points_for(:white) == 0
}

test "either player doubles first, and then only whoever has the cube, up to 64" {
  expect may_double([], each(Side.white, Side.black))
  expect may_double([:white], :black) and not may_double([:white], :white)
  expect may_double(played("wbwbw", :white).doubles, :black)
  expect not may_double(played("wbwbwb", :white).doubles, each(Side.white, Side.black))
}

test "nobody doubles twice running, or past 64" {
  expect Doubles.of([:white, :black, :white]) is not none
  expect Doubles.of([:white, :black, :black]) is none
  expect Doubles.of([:white, :black, :white, :black, :white, :black, :white]) is none
}
