// What each person may do to a match at each stage.
import server/scenarios
import ../share/game { played }
import ./access { Action }
import ./account { joined, signed_in }
import ./cafe { Board, send_action, start_match }
import ./main { play }
import ./people { invited }
import ./rulings

with scenarios

type Scene = unplayed | playing | waiting | disputed | finished | called_off
type Seat = ann | bo | owner | staff

// Ann has entered any game that's waiting. This is written from NOTES.md, and not from the tables.
table permitted(seat: Seat, scene: Scene) -> Str {
  :staff | _                     => ""
  _      | :called_off           => ""
  :owner | :unplayed             => "call_off"
  :owner | :playing or :finished => "take_back call_off"
  :owner | _                     => "confirm correct throw_out call_off"
  _      | :unplayed             => "enter cancel"
  _      | :playing              => "enter"
  _      | :finished             => "rematch"
  :ann   | _                     => "enter replace withdraw"
  :bo    | :waiting              => "enter confirm dispute"
  :bo    | :disputed             => "enter confirm"
}

fn bring_to(board: Board, scene: Scene) {
  if scene is not :unplayed { board.play([played("", :black)]) }
  match scene {
    :waiting => board.enter(played("", :white))
    :disputed => board.quarrel(played("", :white))
    :finished => board.play([played("w", :white, :gammon)])
    :called_off => signed_in("owner").send(Server.rulings.call_off(board.seen(), "Why"))
    else => {}
  }
}

test "at each stage, each person is offered just what the server lets them do" {
  (seat, scene) = (each(Seat.all), each(Scene.all))
  play(() => {
    (ann, bo) = (joined("Ann"), joined("Bo"))
    client = match seat {
      :ann => copy ann
      :bo => copy bo
      :owner => signed_in("owner")
      :staff => invited("Cy", :staff).0
    }

    for action in Action.all {
      board = start_match(ann, bo, 3)
      bring_to(board, scene)
      is_permitted = permitted(seat, scene).words().list().has(action.name)
      expect board.offered(client).has(action) == is_permitted
      expect send_action(client, board.seen(), action, board.first(), played("", :black)).status()
        == if is_permitted { 200 } else { 403 }
    }
  })
}
