// The small things on a backgammon board, which several screens draw.
import ../../share/game { Side }

pub view Cube(face: Int, ...span) {<span class="cube" ...>"{face}"</span>}

pub view Checker(side: Side) { <span class="checker {side.name}" aria-hidden="true"></span> }
