// The small things that several screens draw.
import avatar { Avatar }
import ../../share/game { Side }
import ../../src/match_row { Stage }
import ./wording

pub view Cube(face: Int, ...span) {<span class="cube" ...>"{face}"</span>}

pub view Checker(side: Side) { <span class="checker {side.name}" aria-hidden="true"></span> }

// A gain or a loss, with its sign.
pub view Signed(number: Int) {
  <span class="signed" class.success={number > 0} class.danger={number < 0}>
    if number > 0 { "+{number}" } else if number < 0 { "−{-number}" } else { "0" }
  </span>
}

// The first three places get a medal, but not for merely turning up.
pub view Place(place: Int, has_won: Bool) {
  <span class="place" data-medal={if has_won and place <= 3 { place }}>
    "{place}"
  </span>
}

pub view PlayerLink(id: Str, name: Str, ...a) {
  <a class="player" href="/players/{id}" ...>
    <Avatar name={name} aria-hidden="true"/><span>{name}</span>
  </a>
}

pub view StageBadge(stage: Stage) {
  <span
    class="badge"
    class.primary={stage is :playing}
    class.warning={stage is :waiting}
    class.danger={stage is :disputed}
  >
    {wording.stage_label(stage)}
  </span>
}
