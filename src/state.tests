// These tests break each rule in `State.rules` on purpose. The mutations never do, so nothing else
// would notice if a rule were weakened or removed.
import ../share/game { played }
import ../share/sheet { sheet_of }
import ./match_row { Entry }

// Ann and Bo are playing. Bo won the first game, and Ann has entered a win in the second.
fn ann_and_bo() -> Match {
  Match {
    white_id: "ann",
    black_id: "bo",
    sheet: sheet_of(5, [played("", :black)]),
    waiting: entry_by("ann"),
    changed_at: Moment.epoch(),
  }
}

fn entry_by(user_id: Str) -> Entry {
  Entry { game: played("w", :white), entered_by: user_id, entered_at: Moment.epoch() }
}

fn between_games() -> Match { Match { ..ann_and_bo(), waiting: none } }

fn confirmed() -> Match {
  Match { ..between_games(), sheet: sheet_of(5, [played("", :black), played("w", :white)]) }
}

fn event_by(user_id: Str) -> Private<Event> {
  Private("1", Event { by: user_id, at: Moment.epoch(), deed: :started })
}

fn broken_rule(before: State, after: State, user_id: Str, role: Role) -> Text? {
  var tx = saved_state.fake_tx(user_id, Moment.epoch(), role.rank())
  saved_state.run_rules(before, after, edit tx)
  tx.broken_rule.map(rule => Text(rule.text()))
}

// Whether the rules let this user turn one match into another.
fn is_allowed(user_id: Str, was: Match?, now: Match?, role: Role = :regular) -> Bool {
  var before = State {}, after = State {}
  if was is some(saved) { before.matches.put("1", saved) }
  if now is some(saved) { after.matches.put("1", saved) }
  after.history.put(("1", 0), event_by(user_id))
  broken_rule(before, after, user_id, role) is none
}

test "only staff can set someone else's name" {
  var after = State {}
  after.names.put("ann", "Ann")
  expect broken_rule(State {}, after, "ann", :regular) is none
  expect broken_rule(State {}, after, "bo", :regular) is not none
  expect broken_rule(State {}, after, "bo", :staff) is none
}

test "a match is started by one of its players, with no games, and then keeps its terms" {
  fresh = Match { ..between_games(), sheet: sheet_of(5, []) }
  expect is_allowed("ann", none, fresh)
  expect not is_allowed(each("bo", "cy"), none, fresh, role: :owner)
  expect not is_allowed("ann", none, between_games())
  expect not is_allowed("ann", fresh, Match { ..fresh, black_id: "cy" })
  expect not is_allowed("ann", fresh, Match { ..fresh, sheet: sheet_of(3, []) })
  expect not is_allowed("cy", fresh, none, role: :owner)
}

test "a game is entered by a player in their own name, and not altered" {
  expect is_allowed("ann", between_games(), ann_and_bo())
  expect not is_allowed("bo", between_games(), ann_and_bo())
  expect not is_allowed("cy", between_games(), ann_and_bo(), role: :owner)

  altered = Entry { ..entry_by("ann"), game: played("w", :white, :gammon) }
  expect not is_allowed("ann", ann_and_bo(), Match { ..ann_and_bo(), waiting: altered })
}

test "a game counts only once the opponent or an owner confirms it" {
  expect is_allowed("bo", ann_and_bo(), confirmed())
  expect is_allowed("cy", ann_and_bo(), confirmed(), role: :owner)
  expect not is_allowed("cy", ann_and_bo(), confirmed(), role: :staff)
  expect not is_allowed("ann", ann_and_bo(), confirmed(), role: each(Role.regular, Role.owner))
  expect not is_allowed("bo", between_games(), confirmed())
  expect not is_allowed("bo", ann_and_bo(), Match { ..confirmed(), waiting: entry_by("ann") })

  another_game = sheet_of(5, [played("", :black), played("", :black)])
  expect not is_allowed("bo", ann_and_bo(), Match { ..confirmed(), sheet: another_game })
}

test "a player can't discard their opponent's entry" {
  expect is_allowed("ann", ann_and_bo(), between_games())
  expect not is_allowed(each("bo", "cy"), ann_and_bo(), between_games())
}

test "only the opponent disputes a game, and it stays disputed" {
  disputed = Match { ..ann_and_bo(), waiting: Entry { ..entry_by("ann"), is_disputed: true } }
  expect is_allowed("bo", ann_and_bo(), disputed)
  expect not is_allowed(each("ann", "cy"), ann_and_bo(), disputed)
  expect not is_allowed("ann", disputed, ann_and_bo())
}

test "every change to a match goes in its history, which is never rewritten" {
  var before = State {}
  before.matches.put("1", between_games())
  before.history.put(("1", 0), event_by("ann"))

  var after = copy before
  after.matches.put("1", Match { ..ann_and_bo(), revision: each(0, 1) })
  expect broken_rule(before, after, "ann", :regular)
    == "every change to a match goes in its history"

  var rewritten = copy before
  if each(true, false) {
    rewritten.history.remove(("1", 0))
  } else {
    rewritten.history.put(("1", 0), event_by("bo"))
  }

  expect broken_rule(before, rewritten, "cy", :owner) == "history is never rewritten"
}

test "only an owner who isn't playing corrects, throws out or takes back a game" {
  corrected = Match { ..confirmed(), sheet: sheet_of(5, [played("", :black), played("", :black)]) }
  (was, now) =
    each((ann_and_bo(), corrected), (ann_and_bo(), between_games()), (confirmed(), between_games()))
  expect is_allowed("cy", was, now, role: :owner)
  expect not is_allowed("cy", was, now, role: :staff)
  expect not is_allowed("bo", was, now, role: :owner)
}

test "not even an owner adds a game that nobody entered, or swaps one that counts" {
  swapped = Match { ..between_games(), sheet: sheet_of(5, [played("", :white)]) }
  expect not is_allowed("cy", between_games(), each(confirmed(), swapped), role: :owner)
}

test "a player can only call off an unplayed match, and that's final" {
  fresh = Match { ..between_games(), sheet: sheet_of(5, []) }
  expect is_allowed("bo", fresh, Match { ..fresh, is_called_off: true })
  expect not is_allowed("cy", fresh, Match { ..fresh, is_called_off: true })

  called_off = Match { ..between_games(), is_called_off: true }
  expect not is_allowed("ann", between_games(), called_off)
  expect is_allowed("cy", between_games(), called_off, role: :owner)
  expect not is_allowed("cy", called_off, between_games(), role: :owner)
}
