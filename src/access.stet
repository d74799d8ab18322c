// Who may do what. Queries and mutations get their rows from these functions, and don't test the
// user themselves.
import calls
import server/backend { User }
import server/members { Member }
import ./match_row { Match }
import ./state { State }

// Returns why `user_id` may not start a match with this member, or none if they may.
pub fn opponent_refusal(user_id: Str, member: Member) -> Str? {
  if member.id == user_id { return "You can't play against yourself." }
  if member.invited { return "They haven't accepted their invitation yet." }
  if member.disabled { return "They no longer play here." }
  none
}

pub fn check_opponent(user_id: Str, found: Member?) {
  member = found else fail calls.invalid("Choose one of the regulars.", field: "opponent_id")
  if opponent_refusal(user_id, member) is some(reason) {
    fail calls.invalid(reason, field: "opponent_id")
  }
}

pub fn own_matches(db: State, user: User) -> List<(Text, Match)> {
  db.matches.all_with_key(it => it.player, user.id).to_list()
}
