// These tests break each rule in `State.rules` on purpose. The mutations never do, so nothing else
// would notice if a rule were weakened or removed.
import ../share/game { played }
import ../share/sheet { sheet_of }
import ./event_row { Aftermath, Deed, NumberedGame, Reason }
import ./match_row { Entry }

// Ann and Bo are playing. Bo won the first game, and Ann has entered a win in the second.
fn one_waiting() -> Match {
  Match {
    white_id: "ann",
    black_id: "bo",
    sheet: sheet_of(5, [played("", :black)]),
    waiting: [entry_by("ann")],
    has_white_acted: true,
    has_black_acted: true,
    changed_at: Moment.epoch(),
  }
}

// `rule_against` gives a change revision 1, so by default an entry is from before that.
fn entry_by(user_id: Str, entered_in: Int = 0) -> Entry {
  Entry { game: played("w", :white), entered_by: user_id, entered_at: Moment.epoch(), entered_in }
}

fn just_entered() -> Match {
  Match { ..one_waiting(), waiting: [entry_by("ann", entered_in: 1)] }
}

fn between_games() -> Match { Match { ..one_waiting(), waiting: [] } }

fn confirmed() -> Match {
  Match { ..between_games(), sheet: sheet_of(5, [played("", :black), played("w", :white)]) }
}

fn disputed() -> Match {
  Match { ..one_waiting(), waiting: [Entry { ..entry_by("ann"), disputed_in: 1 }] }
}

fn corrected() -> Match {
  Match { ..confirmed(), sheet: sheet_of(5, [played("", :black), played("", :black)]) }
}

// Their only game has been taken back.
fn emptied() -> Match { Match { ..between_games(), sheet: sheet_of(5, []) } }

fn with_actors(saved: Match, has_white_acted: Bool, has_black_acted: Bool) -> Match {
  Match { ..saved, has_white_acted, has_black_acted }
}

fn unplayed() -> Match { with_actors(emptied(), false, false) }

fn line(
  by: Str,
  deed: Deed,
  has_reason: Bool = false,
  aftermath: Aftermath = Aftermath {},
) -> Private<Event> {
  reason: Reason? = if has_reason { "Why" } else { none }
  Private("1", Event { by, at: Moment.epoch(), deed, reason, aftermath })
}

// Says that the games with these numbers went, from those that were waiting in `was`.
fn dropping(was: Match, numbers: [Int], moved_up: Int = 0) -> Aftermath {
  Aftermath { dropped: was.numbered_waiting().filter(it => numbers.has(it.number)), moved_up }
}

// Every line that a user could write about a change to `was`, whether it's true or not.
fn possible_lines(by: Str, was: Match?) -> List<Private<Event>> {
  var deeds: List<Deed> = [:started, :called_off]
  for number in 0..=4 {
    deeds.extend([:withdrew(number), :confirmed(number), :disputed(number)])
    deeds.extend([:threw_out(number), :took_back(number)])
    deeds.extend(List.filled_by(5, last => :confirmed_several(number, last)))
    for game in [played("w", :white), played("", :black)] {
      deeds.extend([:entered(number, game), :replaced(number, game), :corrected(number, game)])
    }
  }

  waited = was.map(it => it.numbered_waiting()) else []
  var choices: List<List<NumberedGame>> = [[]], lines = List<Private<Event>>()
  for game in waited { choices = choices + choices.map(chosen => chosen + [game]) }
  for deed in deeds {
    for dropped in choices {
      for moved_up in 0..max(1, waited.size) {
        aftermath = Aftermath { dropped, moved_up }
        lines.push(line(by, deed, aftermath: aftermath))
        lines.push(line(by, deed, has_reason: true, aftermath: aftermath))
      }
    }
  }

  lines
}

fn with_names() -> State {
  var db = State {}
  db.names.put("ann", "Ann")
  db.names.put("bo", "Bo")
  db.names.put("cy", "Cy")
  db
}

fn broken_rule(before: State, after: State, user_id: Str, role: Role) -> Text? {
  var tx = saved_state.fake_tx(user_id, Moment.epoch(), role.rank())
  saved_state.run_rules(before, after, edit tx)
  tx.broken_rule.map(rule => Text(rule.text()))
}

// The first rule that's broken if this user turns one match into another, and records it so.
fn rule_against(
  user_id: Str,
  role: Role,
  was: Match?,
  now: Match?,
  recorded: Private<Event>,
) -> Text? {
  var before = with_names(), after = with_names()
  revision = if was is none { 0 } else { 1 }
  if was is some(saved) { before.matches.put("1", saved) }
  if now is some(saved) { after.matches.put("1", Match { ..saved, revision }) }
  after.history.put(("1", revision), recorded)
  broken_rule(before, after, user_id, role)
}

// Whether the rules let this user turn one match into another.
fn is_allowed(user_id: Str, was: Match?, now: Match?, role: Role = :regular) -> Bool {
  possible_lines(user_id, was).any(it => rule_against(user_id, role, was, now, it) is none)
}

// Whether they refuse that for its own sake. The rules about history come last, and would otherwise
// cover for one that had been weakened.
fn is_refused(user_id: Str, was: Match?, now: Match?, role: Role = :regular) -> Bool {
  rule_against(user_id, role, was, now, line(user_id, :started)) is some(rule)
    and not rule.contains("history")
}

test "only staff can set someone else's name" {
  var after = State {}
  after.names.put("ann", "Ann")
  expect broken_rule(State {}, after, "ann", :regular) is none
  expect broken_rule(State {}, after, "bo", :regular) is not none
  expect broken_rule(State {}, after, "bo", :staff) is none
}

test "a new name is legible, and isn't like anyone else's" {
  var after = with_names()
  after.names.put("bo", each("ANN", "Ann\u{200b}", "\u{3164}", "Bo\u{202e}"))
  expect broken_rule(with_names(), after, "bo", :regular)
    == "a new name is legible, and isn't like anyone else's"

  // One that's saved already holds nobody else up.
  var later = copy after
  later.names.put("cy", "Cyril")
  expect broken_rule(after, later, "cy", :regular) is none
}

test "everyone who has a match has a name" {
  id = each("ann", "bo", "cy")
  var after = just_started()
  after.names.remove(id)
  expected: Text? = if id == "cy" { none } else { "everyone who has a match has a name" }
  expect broken_rule(just_started(), after, "ann", :owner) == expected
  expect broken_rule(State {}, after, "ann", :owner) == expected
}

test "only an owner sets anyone's role" {
  role = each(Role.all)
  var tx = saved_state.fake_tx("cy", Moment.epoch(), role.rank())
  member = members.add_account(edit tx, "di@example.com", members.no_password(), database)
  members.set_role(edit tx, member.id, each(Role.all).rank(), members.allowed_by_app(), database)
  saved_state.run_rules(State {}, State {}, edit tx)
  expect (tx.broken_rule is none) == (role is :owner)
}

test "a match is started by one of its players, with no games, and then keeps its terms" {
  fresh = unplayed()
  expect is_allowed("ann", none, fresh)
  expect is_refused(each("bo", "cy"), none, fresh, role: :owner)
  expect is_refused("ann", none, with_actors(between_games(), false, false))
  expect is_refused("ann", fresh, Match { ..fresh, black_id: "cy" })
  expect is_refused("ann", fresh, Match { ..fresh, sheet: sheet_of(3, []) })
  expect is_refused("cy", fresh, none, role: :owner)
}

test "nobody starts more unfinished matches than the limit" {
  (earlier, count) = (each(unplayed(), one_waiting(), disputed()), each(99, 100))
  var before = with_names(), after = just_started()
  for i in 0..count {
    before.matches.put("old {i}", earlier)
    after.matches.put("old {i}", earlier)
  }

  expected: Text? = if count == 99 {
    none
  } else {
    "nobody starts more unfinished matches than the limit"
  }

  expect broken_rule(before, after, "ann", :regular) == expected
}

test "a game is entered by a player in their own name, and not altered" {
  expect is_allowed("ann", between_games(), just_entered())
  expect is_refused("bo", between_games(), just_entered())
  expect is_refused("cy", between_games(), just_entered(), role: :owner)

  altered = Entry { ..entry_by("ann"), game: played("w", :white, :gammon) }
  expect is_refused("ann", one_waiting(), Match { ..one_waiting(), waiting: [altered] })
}

test "a game counts only once the opponent or an owner confirms it" {
  expect is_allowed("bo", one_waiting(), confirmed())
  expect is_allowed("cy", one_waiting(), confirmed(), role: :owner)
  expect is_refused("cy", one_waiting(), confirmed(), role: :staff)
  expect is_refused("ann", one_waiting(), confirmed(), role: each(Role.regular, Role.owner))
  expect is_refused("bo", between_games(), confirmed())
  expect is_refused("bo", one_waiting(), Match { ..confirmed(), waiting: [entry_by("ann")] })

  another_game = sheet_of(5, [played("", :black), played("", :black)])
  expect is_refused("bo", one_waiting(), Match { ..confirmed(), sheet: another_game })
}

test "a player can't discard their opponent's entry" {
  expect is_allowed("ann", one_waiting(), between_games())
  expect is_refused(each("bo", "cy"), one_waiting(), between_games())
}

test "only the opponent disputes a game, and it stays disputed" {
  expect is_allowed("bo", one_waiting(), disputed())
  expect is_refused(each("ann", "cy"), one_waiting(), disputed())
  expect is_refused("ann", disputed(), one_waiting())
}

test "only an owner who isn't playing corrects, throws out or takes back a game" {
  (was, now) = each(
    (one_waiting(), corrected()),
    (one_waiting(), between_games()),
    (confirmed(), between_games()),
  )
  expect is_allowed("cy", was, now, role: :owner)
  expect is_refused("cy", was, now, role: :staff)
  expect is_refused("bo", was, now, role: :owner)
}

test "not even an owner adds a game that nobody entered, or swaps one that counts" {
  swapped = Match { ..between_games(), sheet: sheet_of(5, [played("", :white)]) }
  expect is_refused("cy", between_games(), each(confirmed(), swapped), role: :owner)
}

test "a player can only call off an unplayed match, and that's final" {
  fresh = unplayed()
  expect is_allowed("bo", fresh, Match { ..fresh, is_called_off: true })
  expect is_refused("cy", fresh, Match { ..fresh, is_called_off: true })

  called_off = Match { ..between_games(), is_called_off: true }
  expect is_refused("ann", between_games(), called_off)
  expect is_refused(
    "ann",
    with_actors(between_games(), true, false),
    with_actors(called_off, true, false),
  )
  expect is_allowed("cy", between_games(), called_off, role: :owner)
  expect is_refused("cy", called_off, between_games(), role: :owner)
}

test "a player can't call off a match in which their opponent has acted" {
  (has_ann_acted, has_bo_acted) = (each(true, false), each(true, false))
  was = with_actors(emptied(), has_ann_acted, has_bo_acted)
  now = Match { ..was, is_called_off: true }
  expect is_refused("ann", was, now, role: each(Role.regular, Role.owner)) == has_bo_acted
  expect is_refused("bo", was, now) == has_ann_acted
  expect is_allowed("cy", was, now, role: :owner)
}

test "a match remembers who has entered, confirmed or disputed a game in it" {
  (user_id, was, now, actors) = each(
    ("ann", between_games(), just_entered(), (true, false)),
    ("bo", one_waiting(), confirmed(), (false, true)),
    ("bo", one_waiting(), disputed(), (false, true)),
    ("ann", disputed(), between_games(), (false, false)),
    ("cy", one_waiting(), confirmed(), (false, false)),
  )
  (white, black) = (each(true, false), each(true, false))
  role = if user_id == "cy" { Role.owner } else { Role.regular }
  after = with_actors(now, white, black)
  expect is_allowed(user_id, with_actors(was, false, false), after, role: role)
    == ((white, black) == actors)
  expect is_allowed(user_id, was, after, role: role) == (white and black)
  expect is_allowed("ann", none, with_actors(unplayed(), white, black)) == not (white or black)
}

// ## History

// A match that Ann has started, with its first line.
fn just_started() -> State {
  var db = with_names()
  db.matches.put("1", unplayed())
  db.history.put(("1", 0), line("ann", :started))
  db
}

test "each change gives a match its next revision" {
  var after = just_started()
  revision = each(-1, 0, 2)
  after.matches.put("1", Match { ..unplayed(), is_called_off: true, revision })
  after.history.put(("1", revision), line("ann", :called_off))
  expect broken_rule(just_started(), after, "ann", :regular)
    == "each change gives a match its next revision"
}

test "every change to a match goes in its history, which is never rewritten" {
  before = just_started()
  var after = copy before
  after.matches.put("1", Match { ..unplayed(), is_called_off: true, revision: 1 })
  expect broken_rule(before, after, "ann", :regular)
    == "every change to a match goes in its history"

  var rewritten = copy before
  if each(true, false) {
    rewritten.history.remove(("1", 0))
  } else {
    rewritten.history.put(("1", 0), line("bo", :started))
  }

  expect broken_rule(before, rewritten, "cy", :owner) == "history is never rewritten"
}

test "history has no line for something that didn't happen" {
  var after = just_started()
  before = if each(true, false) { just_started() } else { with_names() }
  after.history.put(each(("1", 1), ("1", -1), ("2", 0)), line("ann", :called_off))
  expect broken_rule(before, after, "ann", :owner)
    == "history has no line for something that didn't happen"
}

// Cy is an owner.
fn true_lines(user_id: Str, was: Match?, now: Match) -> List<Private<Event>> {
  role = if user_id == "cy" { Role.owner } else { Role.regular }
  possible_lines(user_id, was).filter(it => rule_against(user_id, role, was, now, it) is none)
}

test "only the line with the right deed, game, number and reason records a change" {
  (entered, other) = (played("w", :white), played("", :black))
  expect true_lines("ann", none, unplayed()) == [line("ann", :started)]
  expect true_lines("ann", between_games(), just_entered()) == [line("ann", :entered(2, entered))]
  gone = Aftermath { dropped: [NumberedGame { number: 2, game: entered }] }
  expect true_lines("ann", disputed(), between_games())
    == [line("ann", :withdrew(2), aftermath: gone)]
  expect true_lines("bo", disputed(), confirmed()) == [line("bo", :confirmed(2))]
  expect true_lines("bo", one_waiting(), disputed()) == [line("bo", :disputed(2), has_reason: true)]
  expect true_lines("bo", unplayed(), Match { ..unplayed(), is_called_off: true })
    == [line("bo", :called_off)]

  ruling: Deed = :corrected(2, other)
  expect true_lines("cy", disputed(), corrected()) == [line("cy", ruling, has_reason: true)]
  expect true_lines("cy", disputed(), between_games())
    == [line("cy", :threw_out(2), has_reason: true, aftermath: gone)]
  expect true_lines("cy", confirmed(), between_games())
    == [line("cy", :took_back(2), has_reason: true)]
  expect true_lines("cy", disputed(), Match { ..between_games(), is_called_off: true })
    == [line("cy", :called_off, has_reason: true, aftermath: gone)]

  // An owner can let a game stand in either way.
  expect true_lines("cy", disputed(), confirmed())
    == [line("cy", :confirmed(2)), line("cy", :corrected(2, entered), has_reason: true)]
}

test "a line can't name someone else or another time, or belong to another match" {
  event = Event { by: "bo", at: Moment.epoch(), deed: :confirmed(2) }
  expect rule_against("bo", :regular, one_waiting(), confirmed(), Private("1", event)) is none

  forged = each(
    Private("1", Event { ..event, by: "ann" }),
    Private("1", Event { ..event, at: Moment.epoch() + 1s }),
    Private("2", event),
  )
  expect rule_against("bo", :regular, one_waiting(), confirmed(), forged)
    == "a line of history belongs to its match, and says who did what and when"
}

test "no line covers two games taken back, one taken from under an entry, or a change of nothing" {
  expect true_lines("cy", confirmed(), emptied()).is_empty()
  expect true_lines("cy", one_waiting(), Match { ..emptied(), waiting: [entry_by("ann")] })
    .is_empty()
  same = each(unplayed(), between_games(), one_waiting(), disputed())
  expect true_lines(each("ann", "bo", "cy"), same, same).is_empty()
}

// ## Several waiting games

// After Bo's first game, each of these has entered a win of 1 for Ann. Each entry is different.
fn queue(authors: [Str]) -> Match {
  waiting = List.filled_by(authors.size, i => Entry {
    ..entry_by(authors[i], entered_in: i - 9),
    game: played("", :white),
  })

  Match { ..between_games(), waiting }
}

fn with_counted(saved: Match, count: Int) -> Match {
  sheet = saved.sheet.followed_by(saved.waiting[..count].map(it => it.game))
  Match { ..saved, sheet, waiting: saved.waiting[count..] }
}

fn with_only(saved: Match, indexes: [Int]) -> Match {
  Match { ..saved, waiting: indexes.map(i => saved.waiting[i]) }
}

fn with_dispute(saved: Match, index: Int, disputed_in: Int? = 1) -> Match {
  var waiting = copy saved.waiting
  waiting[index].disputed_in = disputed_in
  Match { ..saved, waiting }
}

test "games count together only in order, once, undisputed, and not for whoever entered one" {
  was = queue(["ann", "ann", "bo"])
  expect true_lines("bo", was, with_counted(was, 2)) == [line("bo", :confirmed_several(2, 3))]
  expect true_lines("cy", was, with_counted(was, 3)) == [line("cy", :confirmed_several(2, 4))]
  expect is_refused(each("ann", "bo"), was, with_counted(was, 3))
  expect is_refused("bo", was, Match { ..with_counted(was, 2), waiting: was.waiting[1..] })
  expect is_refused("ann", was, Match { ..with_counted(was, 1), waiting: was.waiting[..2] })

  quarrel = with_dispute(was, each(0, 1), disputed_in: 0)
  expect is_refused(each("bo", "cy"), quarrel, with_counted(quarrel, 2), role: :owner)

  altered = was.sheet.followed_by([played("", :white), played("", :black)])
  expect is_refused(
    each("bo", "cy"),
    was,
    Match { ..with_counted(was, 2), sheet: altered },
    role: :owner,
  )
}

test "a player can't discard the opponent's game along with their own, or with a confirmation" {
  was = queue(["ann", "bo", "ann"])
  expect true_lines("ann", was, with_only(was, [0, 1]))
    == [line("ann", :withdrew(4), aftermath: dropping(was, [4]))]
  expect is_refused("ann", was, each(with_only(was, [0, 2]), with_only(was, [0])))
  expect is_refused("bo", was, Match { ..with_counted(was, 1), waiting: was.waiting[1..2] })
}

test "only whoever entered a game replaces it, and it then waits afresh where it stood" {
  was = with_dispute(queue(["ann", "bo", "ann"]), 1, disputed_in: 0)
  (user_id, author) = (each("ann", "bo", "cy"), each("ann", "bo"))
  fresh = Entry { ..entry_by(author, entered_in: 1), game: played("", :black) }
  now = Match { ..was, waiting: [was.waiting[0], fresh, was.waiting[2]] }
  if (user_id, author) == ("bo", "bo") {
    expect true_lines("bo", was, now) == [line("bo", :replaced(3, fresh.game))]
    expect is_refused("bo", was, with_dispute(now, 1, disputed_in: each(0, 1)))
  } else {
    expect is_refused(user_id, was, now, role: :owner)
  }
}

test "replacing a disputed game ends its dispute only if the game is different" {
  (index, is_disputed) = (each(0, 1), each(true, false))
  was = with_dispute(queue(["ann", "ann"]), index, disputed_in: if is_disputed { 0 } else { none })
  game =
    each(played("", :white), played("", :black), played("", :white, :gammon), played("b", :white))
  var now = copy was
  now.waiting[index] = Entry { ..entry_by("ann", entered_in: 1), game }
  expected: Text? = if is_disputed and game == played("", :white) {
    "replacing a disputed game ends its dispute only if the game is different"
  } else {
    none
  }

  expect rule_against("ann", :regular, was, now, line("ann", :replaced(2 + index, game)))
    == expected
}

test "no line covers waiting games that are shuffled or repeated" {
  was = queue(["ann", "bo", "ann"])
  now = each(with_only(was, [1, 0, 2]), with_only(was, [0, 1, 1]), with_only(was, [2]))
  expect true_lines(each("ann", "bo", "cy"), was, now).is_empty()
}

test "only the line that lists each game that went, and counts those that moved up, records a change" {
  was = queue(["ann", "bo", "ann"])
  expect true_lines("ann", was, with_only(was, [1, 2]))
    == [line("ann", :withdrew(2), aftermath: dropping(was, [2], moved_up: 2))]
  expect true_lines("cy", was, with_only(was, [1]))
    == [line("cy", :threw_out(2), has_reason: true, aftermath: dropping(was, [2, 4], moved_up: 1))]
  expect true_lines("cy", was, Match { ..corrected(), waiting: was.waiting[1..2] }) == [
    line("cy", :corrected(2, played("", :black)), has_reason: true, aftermath: dropping(was, [4])),
  ]
  expect true_lines("cy", was, Match { ..between_games(), is_called_off: true })
    == [line("cy", :called_off, has_reason: true, aftermath: dropping(was, [2, 3, 4]))]
}

test "a dispute stays with its game, and keeps its reason" {
  was = queue(["ann", "bo", "ann"])
  expect true_lines("bo", was, with_dispute(was, 2)) == [line("bo", :disputed(4), has_reason: true)]
  expect is_refused("bo", was, each(with_dispute(was, 1), with_dispute(was, 2, disputed_in: 0)))

  quarrel = with_dispute(was, 2, disputed_in: 0)
  expect is_allowed("cy", quarrel, with_only(quarrel, [1, 2]), role: :owner)
  expect is_refused("cy", quarrel, with_only(was, [1, 2]), role: :owner)
  expect is_refused("bo", quarrel, with_dispute(was, 2))
}
