import server/access_test { Customer }
import server/request_search
import server/scenarios { anonymous }
import server/two_worlds
import ./account { joined, signed_in }
import ../share/game { played }
import ./cafe { start_match }
import ./main { play }
import ./matches
import ./people { invited }
import ./rulings

// This fails if a user can see or change what's another's, or use what's only for staff. It finds
// each export by itself. What the whole café is meant to share is listed here.
test "each route keeps users apart" with scenarios {
  set_time_limit(5m)
  access_test.run(play, set_up_users, [
    :shared("/_calls/account/join"),
    :shared("/_calls/reset/*"),
    :shared("/_calls/book/page"),
    :shared("/_calls/matches/latest_results"),
    :shared("/_calls/matches/one"),
    :shared("/_calls/matches/opponents"),
    :shared("/_calls/matches/start"),
    :shared("/_calls/players/*"),
    :shared("/_calls/ranking/*"),
    :shared("/_calls/referees/has_one"),
  ])
}

// The test above lets a `:shared` route send anything. This one plays a scene twice, changing only
// a secret, and fails if any route then sends an outsider something different.
// history.tests does the same for what's said in a dispute.
test "only staff can tell what a member's email address is" with scenarios {
  set_time_limit(5m)
  two_worlds.run(play, worlds => {
    (owner, (bo, _)) = (signed_in("owner"), invited("bo"))
    board = start_match(bo, owner, 5)
    _ = worlds.secretly_either(
      owner: owner,
      outsiders: [bo, anonymous()],
      () => owner.post_call(Server.people.invite("Ann", "ann@example.com", :regular)),
      () => owner.post_call(Server.people.invite("Ann", "amy@example.com", :regular)),
    )

    board.enter(played("", :white))
    expect bo.send(Server.rulings.correct(board.seen(), played("", :white), "Why")) fails _
    board.replace(bo, 1, played("", :black))
  })
}

// This sends thousands of generated requests, and fails if one breaks a rule or gets a 500.
test "no request breaks a rule" (seed: request_search.Seed) with scenarios {
  set_time_limit(10m)
  request_search.run(play, seed, set_up_for_search)
}

// List what a lower role may use after `except`, so that a route that's added later is refused too.
const only_for_owners = """
  /_calls/people/* /_calls/rulings/* /_calls/desk/unsettled except /_calls/people/list
  /_calls/people/invite /_calls/people/withdraw /_calls/people/set_disabled
  """

// This is called for each of two users, on one server. If the test can't make an export work, it
// prints a line to add here, and a release waits for that.
fn set_up_users(name: Str) -> Customer {
  (user, signed_out, owner) = (joined(name), joined("old-{name}"), signed_in("owner"))
  expect signed_out.post("/_calls/sign_out", "").status() == 204
  ((clerk, _), (leaver, leaver_id)) =
    (invited("clerk-{name}", :staff), invited("left-{name}", :staff))

  // These leave a game to enter, one to withdraw, one to confirm and one to take back.
  (rival, regular) = (joined("rival-{name}"), joined("regular-{name}"))
  _ = start_match(user, rival, 5)
  start_match(user, rival, 5).enter(played("", :white))
  start_match(rival, user, 5).enter(played("wb", :white))
  start_match(user, rival, 5).play([played("", :white)])
  start_match(leaver, user, 5).enter(played("", :white))

  mended = start_match(user, rival, 5)
  mended.enter_all([played("", :white), played("", :black), played("w", :white)])
  mended.replace(user, 1, played("b", :white))
  mended.withdraw(user, 2)

  finished = start_match(user, regular, 1)
  finished.play([played("", :white)])
  _ = user.send(Server.matches.rematch(finished.seen()))

  // This comes last, since the others try a request that only works once just before it's sent.
  settled = start_match(user, regular, 3)
  settled.quarrel(played("", :white), reason: "{name} is wrong")
  owner.send(Server.rulings.correct(settled.seen(), played("wb", :black), "{name} is right"))
  Customer {
    people: [user, rival, regular],
    staff: [copy owner, copy clerk],  // They may see every user's data.
    staff_only: ["/_calls/people/*", "/_calls/rulings/*", "/_calls/desk/unsettled"],
    refused: [(signed_out, "/_calls/account/my_name"), (clerk, only_for_owners)],
    leavers: [(leaver, owner.new_call(Server.people.set_disabled(leaver_id, true)))],
  }
}

// The search also needs a request that works for each other change to a match or a person.
fn set_up_for_search(name: Str) -> Customer {
  customer = set_up_users(name)
  (user, rival, owner) = (customer.people[0], customer.people[1], customer.staff[0])
  user.send(Server.matches.cancel(start_match(user, rival, 3).seen()))

  board = start_match(user, rival, 3)
  board.play([played("", :black)])
  board.enter(played("", :white))
  board.withdraw(user, board.first())
  board.enter(played("", :white))
  owner.send(Server.rulings.throw_out(board.seen(), "{name} played no such game"))
  owner.send(Server.rulings.take_back(board.seen(), "{name} asked"))
  owner.send(Server.rulings.call_off(board.seen(), "{name} went home"))

  // The new owner plays in some of the user's matches, and can rule on the rest.
  regular_id = customer.people[2].send(Server.account.my_id())
  owner.send(Server.people.set_role(regular_id, :owner))

  guest_id = owner.send(Server.people.invite("guest-{name}", "guest-{name}@example.com", :regular))
  owner.send(Server.people.withdraw(guest_id))

  // This leaves a link that the search can use to set a password.
  _ = owner.send(Server.people.invite("new-{name}", "new-{name}@example.com", :staff))
  customer
}
