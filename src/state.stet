// What the server saves, and the rules that it follows. Rows are held in memory, and each change is
// synced to a log on disk before the reply is sent.
import server/members
import server/private_rows { Private }
import server/saved_state
import server/store
import ./event_row { Event }
import ./history_rules
import ./match_row { Match, MatchIndexes, max_unfinished }
import ./match_rules { Change }
import ./name_row { NameIndexes, UserName, is_legible, name_key }
import ./roles { Role }

pub type State {
  // By user id. Show these to others, and not email addresses.
  pub names: store.Table<Text, UserName, store.InMemory, NameIndexes> = store.Table(),
  pub matches: store.Table<Text, Match, store.InMemory, MatchIndexes> = store.Table(),  // by id

  // By a match's id and the revision that the event gave it. Each row's owner is the match.
  pub history: store.Table<(Text, Int), Private<Event>> = store.Table(),
}

pub State is store.Tables

// A function that walks rows takes these and not the State, so privacy.stet knows that it reads no
// history.
pub type Names = store.Table<Text, UserName, store.InMemory, NameIndexes>
pub type Matches = store.Table<Text, Match, store.InMemory, MatchIndexes>

pub const database = saved_state.Database<State>.new()

// Users sign in with an email address that they've shown is theirs. Their session is in a cookie.
pub const store_options: saved_state.Options = saved_state.Options {
  members: members.Options {
    token_transport: :cookie,
    names: :confirmed_emails,
    // So that an owner who leaves can be removed by another.
    top_role: Role.owner.rank(),
  },
}

pub State is saved_state.Stored {
  keeps_members = true
  keeps_jobs = true
  staff_role = Role.staff.rank()  // The lowest rank for an export that takes `Staff`.

  // This runs after every change, whichever mutation, job or sign-up made it. If a rule is broken,
  // nothing is saved. state.tests breaks each rule on purpose.
  fn rules(before: State, after: State, edit tx: saved_state.Tx) {
    // A new table won't compile until it's listed here, as a reminder to give it rules.
    State { names: _, matches: _, history: _ } = after

    guard_names(before, after, edit tx)
    guard_unfinished(before, after, edit tx)
    guard_roles(edit tx)
    keep_match_rules(before, after, edit tx)

    // These stay here because the prover only takes a helper's `proved require` lines on to the
    // mutations through a function that has such a line itself.
    records_every_change =
      tx.keeps_rule("every change to a match goes in its history", is_all_recorded(before, after))
    proved require records_every_change

    is_never_rewritten = tx.keeps_rule(
      "history is never rewritten",
      after.history.all_old_rows(before.history, _ => false),
    )
    proved require is_never_rewritten

    records_nothing_else = tx.keeps_rule(
      "history has no line for something that didn't happen",
      has_no_stray_line(before, after),
    )
    proved require records_nothing_else

    tells_the_truth = tx.keeps_rule(
      "a line of history belongs to its match, and says who did what and when",
      has_true_lines(before, after, tx),
    )
    proved require tells_the_truth
  }
}

// ## Rules that are checked as each change is saved

fn guard_names(before: State, after: State, edit tx: saved_state.Tx) {
  State { names, matches, .. } = after

  only_own_name = names.all_changes(before.names, (member_id, _, _) => member_id == tx.user_id)
  tx.guard_rule(
    "only staff can set someone else's name",
    only_own_name or tx.role >= Role.staff.rank(),
  )

  are_distinct = names.all_changes(before.names, (_, _, new_name) => {
    name = new_name else return true
    is_legible(name) and names.count_by(it => it.name, name_key(name)) == 1
  })

  tx.guard_rule("a new name is legible, and isn't like anyone else's", are_distinct)

  // The ranking goes through the names, so a player who had none would drop out of it.
  are_named = matches.all_new_values(
    before.matches,
    it => (it.white_id, it.black_id),
    ((white_id, black_id)) => names.has(white_id) and names.has(black_id),
  )
  stay_named = names.all_changes(
    before.names,
    (id, _, name) => name is not none or matches.count_by(it => it.player, id) == 0,
  )
  tx.guard_rule("everyone who has a match has a name", are_named and stay_named)
}

// This is only about new matches, so an owner can always reopen one.
fn guard_unfinished(before: State, after: State, edit tx: saved_state.Tx) {
  matches = after.matches
  are_few = matches.all_changes(before.matches, (_, was, new_match) => {
    now = new_match else return true
    was is not none or matches.count_by(it => it.unfinished_from, now.white_id) <= max_unfinished
  })

  tx.guard_rule("nobody starts more unfinished matches than the limit", are_few)
}

// Roles decide who may settle a dispute.
fn guard_roles(edit tx: saved_state.Tx) {
  is_owners_gift = tx.members.new_roles().is_empty() or tx.role >= Role.owner.rank()
  tx.guard_rule("only an owner sets anyone's role", is_owners_gift)
}

// ## Rules that are also proved of every mutation and job

// Each rule is spelled out. The prover can't follow a loop over them, and if they shared a helper's
// `proved require`, a failed proof wouldn't say which was broken. That line never runs, so the
// guard has to come before it, under a name.
fn keep_match_rules(before: State, after: State, edit tx: saved_state.Tx) {
  keeps_terms = tx.keeps_rule(
    "a match is started by one of its players, and then keeps its players and length",
    every_change(before, after, tx, it => it.keeps_terms()),
  )
  proved require keeps_terms

  is_entered_by_player = tx.keeps_rule(
    "a game is entered by a player in their own name, and not altered",
    every_change(before, after, tx, it => it.is_entered_by_player()),
  )
  proved require is_entered_by_player

  counts_only_confirmed_games = tx.keeps_rule(
    "a game counts only once the opponent or an owner confirms it",
    every_change(before, after, tx, it => it.counts_only_confirmed_games()),
  )
  proved require counts_only_confirmed_games

  keeps_counted_games = tx.keeps_rule(
    "only an owner who isn't playing takes back a game",
    every_change(before, after, tx, it => it.keeps_counted_games()),
  )
  proved require keeps_counted_games

  is_called_off_fairly = tx.keeps_rule(
    "a player can only call off an unplayed match, and that's final",
    every_change(before, after, tx, it => it.is_called_off_fairly()),
  )
  proved require is_called_off_fairly

  keeps_opponents_match = tx.keeps_rule(
    "a player can't call off a match in which their opponent has acted",
    every_change(before, after, tx, it => it.keeps_opponents_match()),
  )
  proved require keeps_opponents_match

  keeps_opponents_entries = tx.keeps_rule(
    "a player can't discard their opponent's entry",
    every_change(before, after, tx, it => it.keeps_opponents_entries()),
  )
  proved require keeps_opponents_entries

  is_disputed_by_opponent = tx.keeps_rule(
    "only the opponent disputes a game, and it stays disputed",
    every_change(before, after, tx, it => it.is_disputed_by_opponent()),
  )
  proved require is_disputed_by_opponent

  keeps_dispute_of_same_game = tx.keeps_rule(
    "replacing a disputed game ends its dispute only if the game is different",
    every_change(before, after, tx, it => it.keeps_dispute_of_same_game()),
  )
  proved require keeps_dispute_of_same_game

  remembers_who_acted = tx.keeps_rule(
    "a match remembers who has entered, confirmed or disputed a game in it",
    every_change(before, after, tx, it => it.remembers_who_acted()),
  )
  proved require remembers_who_acted

  takes_next_revision = tx.keeps_rule(
    "each change gives a match its next revision",
    every_change(before, after, tx, it => it.takes_next_revision()),
  )
  proved require takes_next_revision
}

// Whether each match that changed follows `rule`. No match is ever removed.
fn every_change(before: State, after: State, tx: saved_state.Tx, rule: fn(Change) -> Bool) -> Bool {
  after.matches.all_changes(before.matches, (_, was, new_match) => {
    new_match is some(now) and rule(change_by(tx, was, now))
  })
}

pub fn change_by(tx: saved_state.Tx, was: Match?, now: Match) -> Change {
  Change { was, now, user_id: tx.user_id, is_by_owner: tx.role >= Role.owner.rank() }
}

fn is_all_recorded(before: State, after: State) -> Bool {
  after.matches.all_changes(before.matches, (id, _, new_match) => {
    new_match is some(now)
      and after.history.has((id, now.revision))
      and not before.history.has((id, now.revision))
  })
}

fn has_no_stray_line(before: State, after: State) -> Bool {
  after.history.all_changes(before.history, ((id, revision), _, _) => {
    after.matches.get(id)?.revision == revision and before.matches.get(id)?.revision != revision
  })
}

// Each line is read as its match would be, so one that's owned by another match is refused.
fn has_true_lines(before: State, after: State, tx: saved_state.Tx) -> Bool {
  after.matches.all_changes(before.matches, (id, was, new_match) => {
    now = new_match else return false
    stored = after.history.get((id, now.revision)) else return false
    event = stored.read(private_rows.read_as(id)) else return false
    change = change_by(tx, was, now)
    event.by == tx.user_id
      and event.at == tx.now
      and history_rules.is_deed_of(change, event.deed)
      and history_rules.is_aftermath_of(change, event.deed, event.aftermath)
      and history_rules.has_due_reason(change, event)
  })
}
