// Who may do what. Queries and mutations get their rows from these functions, and don't test the
// user themselves.
import calls { Seen }
import server/backend { Tx, User }
import server/members { Member }
import server/private_rows { Private }
import ../share/sheet { GameNumber }
import ./cards { Player, Version }
import ./event_row { Event }
import ./match_row { Match, Stage }
import ./roles { Role }
import ./state { Matches, Names, State }

pub data Caller { id: Text, is_owner: Bool }

pub fn Caller.new(user: User) -> Caller {
  Caller { id: user.id, is_owner: user.role >= Role.owner.rank() }
}

pub fn check_owner(caller: Caller) {
  if not caller.is_owner {
    fail calls.forbidden("Only the café's owner settles disputes.")
  }
}

pub fn is_acting_owner(member: Member) -> Bool {
  member.role >= Role.owner.rank() and not member.invited and not member.disabled
}

// ## Starting a match

// Returns why `user_id` may not start a match with this member, or none if they may.
pub fn opponent_refusal(user_id: Str, member: Member) -> Str? {
  if member.id == user_id { return "You can't play against yourself." }
  if member.invited { return "They haven't accepted their invitation yet." }
  if member.disabled { return "They no longer play here." }
  none
}

pub fn check_opponent(user_id: Str, found: Member?) {
  member = found else fail calls.invalid("Choose one of the regulars.", field: "opponent_id")
  if opponent_refusal(user_id, member) is some(reason) {
    fail calls.invalid(reason, field: "opponent_id")
  }
}

// ## Reading
// Every regular may read every name and every score sheet.

pub fn any_player(names: Names, id: Str) -> Player {
  Player { id, name: names.get(id) else fail calls.not_found("There's no such player.") }
}

pub fn any_match(matches: Matches, id: Str) -> Match {
  matches.get(id) else fail calls.not_found("There's no such match.")
}

pub fn matches_of(matches: Matches, player_id: Str) -> List<(Text, Match)> {
  // The index gives each of their matches once, and no others.
  spec theirs = matches.entries().filter(row => row.1.has_player(player_id))
  claim result == theirs

  found = matches.all_with_key(it => it.player, player_id).to_list()
  prove every row in found {
    any other in theirs { identical(row, other) }
  }

  prove every row in theirs {
    any other in found { identical(row, other) }
  }

  proof same_members_sorted(found, theirs, (a, b) => a.0 < b.0)
  found
}

// A player's matches that aren't called off, with the last one that changed first.
pub fn latest_of(matches: Matches, player_id: Str) -> List<(Text, Match)> {
  claim every (id, saved) in result { matches.row(id) == saved }

  counted = matches_of(matches, player_id).filter(((_, saved)) => not saved.is_called_off)
  prove every (id, saved) in counted { matches.row(id) == saved }
  oldest_first = counted.sorted_by(((_, saved)) => saved.changed_at)
  oldest_first.reversed()
}

// The id of every match, with the last one that changed first.
pub fn newest_first(matches: Matches) -> List<Text> {
  claim every id: Text { result.has(id) == (matches.row(id) is not none) }

  matches.all_by(it => it.changed_at).reversed().keys()
}

pub fn latest_finished(db: State, count: Size) -> List<(Text, Match)> {
  db.matches.all_by(it => it.finished_at).reversed().limit(count).to_list()
}

pub fn may_read_history(user: User, saved: Match) -> Bool {
  claim result
    == (user.id == saved.white_id or user.id == saved.black_id or user.role >= Role.owner.rank())

  part_in(saved, Caller(user)) is not :onlooker
}

// Returns none unless the user may read this line of history, whose `owner` is its match's id. It
// takes a User because any code can make up a Caller, while a User only comes from a sign-in.
pub fn event(db: State, user: User, stored: Private<Event>) -> read Event? {
  from stored

  claim (result is not none)
    == (db.matches.row(stored.owner) is some(about)
      and (user.id == about.white_id
        or user.id == about.black_id
        or user.role >= Role.owner.rank()))

  saved = try db.matches.get(stored.owner)
  if not may_read_history(user, saved) { return none }
  stored.read(private_rows.read_as(stored.owner))
}

// ## Who is being waited for

// Whether the caller's opponent entered the first waiting game, and the caller hasn't disputed it.
pub fn awaits_answer(caller: Caller, saved: Match) -> Bool {
  // So a player is asked about a game just while they could still either confirm or dispute it.
  claim result
    == (refusal(caller, saved, :confirm) is none and refusal(caller, saved, :dispute) is none)

  first = saved.waiting.first() else return false
  part_in(saved, caller) is :player and not first.is_disputed() and not saved.is_called_off
}

// Whether games are waiting in a match where the caller is an owner who isn't playing.
pub fn is_on_desk(caller: Caller, saved: Match) -> Bool {
  // So the desk has just the matches that its reader could rule on.
  claim result == (refusal(caller, saved, :correct) is none)

  part_in(saved, caller) is :referee and not saved.waiting.is_empty() and not saved.is_called_off
}

// The matches that have waiting games, beginning with the one whose game has waited longest.
pub fn longest_waiting(matches: Matches) -> List<(Text, Match)> {
  matches.all_by(it => it.waiting_since).to_list()
}

// ## Changing a match

pub type Action =
  | enter
  | replace
  | withdraw
  | confirm
  | dispute
  | cancel
  | rematch
  | correct
  | throw_out
  | take_back
  | call_off

// Each action is about either a whole match or one of its waiting games.
pub type MatchAction = Action where it is :enter | :cancel | :rematch | :take_back | :call_off

pub type GameAction = Action
  where it is :replace | :withdraw | :confirm | :dispute | :correct | :throw_out

// The `author` is the player who entered the waiting game at `index`. A `referee` is an owner who
// isn't playing.
type Part = author | player | referee | onlooker

fn part_in(saved: Match, caller: Caller, index: Int = 0) -> Part {
  if not saved.has_player(caller.id) {
    return if caller.is_owner { :referee } else { :onlooker }
  }

  if saved.waiting.get(index)?.entered_by == caller.id { :author } else { :player }
}

// Whether anyone could rule on this match. Nothing may promise an owner's help unless they could.
pub fn has_referee(everyone: [Member], saved: Match) -> Bool {
  claim if not saved.is_called_off {
    result == any member in everyone {
      not member.invited
        and not member.disabled
        and refusal(
          Caller { id: member.id, is_owner: member.role >= Role.owner.rank() },
          saved,
          :call_off,
        ) is none
    }
  }

  everyone.any(member => is_acting_owner(member) and not saved.has_player(member.id))
}

// Returns why `caller` may not do this now, or none if they may. `index` picks one of the waiting
// games, and a confirmation takes in all before it. `can_appeal` changes only the words, which may
// then point to an owner.
pub fn refusal(
  caller: Caller,
  saved: Match,
  action: Action,
  index: Int = 0,
  can_appeal: Bool = false,
) -> Str? {
  // Waiting games can always be confirmed by the opponent or an owner, and by nobody else. One
  // that's disputed has to be alone.
  claim if action is :confirm {
    (result is none)
      == (0 <= index < saved.waiting.size
        and not saved.is_called_off
        and (every i in 0..=index { saved.waiting[i].entered_by != caller.id })
        and (index == 0 or every i in 0..=index { saved.waiting[i].disputed_in is none })
        and (saved.has_player(caller.id) or caller.is_owner))
  }

  // Nobody rules on their own match, and only an owner rules on anyone's.
  claim if action is :correct | :throw_out | :take_back | :call_off and result is none {
    caller.is_owner and caller.id != saved.white_id and caller.id != saved.black_id
  }

  if part_refusal(action, part_in(saved, caller, index: index)) is some(reason) { return reason }
  has_games = not saved.sheet.games.is_empty()
  if stage_refusal(action, saved.stage(), has_games, can_appeal) is some(reason) { return reason }
  if action is :cancel and saved.has_acted(saved.opponent_of(caller.id)) {
    return "Your opponent has entered, confirmed or disputed a game in this match, so you can't call it off."
  }

  if action is :enter
      and not saved.waiting.is_empty()
      and saved.sheet_if_all_count().winner() is not none {
    return "The games that are waiting would end this match, so no more can be entered."
  }

  if action is :confirm | :dispute { answer_refusal(caller, saved, action, index) } else { none }
}

fn answer_refusal(caller: Caller, saved: Match, action: Action, index: Int) -> Str? {
  entry = saved.waiting.get(index)
    else return "That game isn't waiting. Someone may have just dealt with it."
  if action is :dispute {
    return if entry.is_disputed() { "This game has been disputed already." } else { none }
  }

  together = saved.waiting[..index + 1]
  if together.any(it => it.entered_by == caller.id) {
    return "You can't confirm a game that you entered."
  }

  if together.size > 1 and together.any(it => it.is_disputed()) {
    return "A disputed game can only be confirmed on its own, when it's first."
  }

  none
}

// In both tables, the first row that matches wins.
table part_refusal(action: Action, part: Part) -> Str? {
  _                             | :onlooker => "You aren't playing in this match."
  :enter or :cancel or :rematch | :referee  => "Only the two players can do that."
  :enter or :cancel or :rematch | _         => none
  :replace or :withdraw         | :author   => none
  :replace                      | _         => "Only the player who entered a game can replace it."
  :withdraw                     | _         => "Only the player who entered a game can withdraw it."
  :confirm                      | _         => none
  :dispute                      | :player   => none
  :dispute                      | _         => "Only the opponent can dispute a game."
  _                             | :referee  => none
  _                             | _         => "Only an owner who isn't playing can do that."
}

table stage_refusal(action: Action, stage: Stage, has_games: Bool, can_appeal: Bool) -> Str? {
  _          | :called_off           | _     | _     => "This match has been called off."
  :call_off  | _                     | _     | _     => none
  :cancel    | :playing              | false | _     => none
  :cancel    | _                     | _     | true  => "Once a match has a game in it, only the owner can call it off."
  :cancel    | _                     | _     | false => "Once a match has a game in it, neither player can call it off."
  :rematch   | :finished             | _     | _     => none
  :rematch   | _                     | _     | _     => "This match isn't over yet."
  :enter     | :finished             | _     | _     => "This match is over."
  :enter     | _                     | _     | _     => none
  :take_back | _                     | false | _     => "No game counts yet."
  :take_back | :playing or :finished | _     | _     => none
  :take_back | _                     | _     | _     => "Settle every game that's waiting first."
  _          | :playing or :finished | _     | _     => "No game is waiting. Someone may have just dealt with it."
  _          | _                     | _     | _     => none
}

// The page offers just what these two give.
pub fn allowed_on_match(caller: Caller, saved: Match) -> List<MatchAction> {
  actions: [MatchAction] = [:enter, :cancel, :rematch, :take_back, :call_off]
  actions.filter(action => refusal(caller, saved, action) is none)
}

// An owner rules only on the first waiting game.
pub fn allowed_on_game(caller: Caller, saved: Match, index: Size) -> List<GameAction> {
  var actions: List<GameAction> = [:replace, :withdraw, :confirm, :dispute]
  if index == 0 { actions.extend([:correct, :throw_out]) }
  actions.filter(action => refusal(caller, saved, action, index: index) is none)
}

// Returns the match if the caller may do `action` to it, and it's still as they saw it. `number`
// is for an action that may be about any of the waiting games.
pub fn match_to_change(
  db: State,
  tx: Tx,
  seen: Seen<Version>,
  action: Action,
  number: GameNumber? = none,
) -> Match {
  (id, caller) = (seen.value.id, Caller { id: tx.user_id, is_owner: tx.role >= Role.owner.rank() })
  saved = any_match(db.matches, id)

  // No other refusal points to an owner, and finding one reads every account.
  can_appeal = action is :cancel and has_referee(tx.members.list().items, saved)
  index = if number is some(chosen) { saved.index_of(chosen) } else { 0 }
  if refusal(caller, saved, action, index: index, can_appeal: can_appeal) is some(reason) {
    fail calls.forbidden(reason)
  }

  seen.check_unchanged(
    Version { id, revision: saved.revision },
    message: "This match has changed since you saw it. Have another look.",
  )

  saved
}
