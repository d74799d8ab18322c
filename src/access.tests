import server/access_test { Customer }
import server/scenarios { anonymous }
import server/two_worlds
import ./account { joined, signed_in }
import ../share/game { played }
import ./cafe { start_match }
import ./main { play }
import ./people { invited }

// This fails if a user can see or change what's another's, or use what's only for staff. It finds
// each export by itself. What the whole café is meant to share is listed here.
test "each route keeps users apart" with scenarios {
  set_time_limit(5m)
  access_test.run(play, set_up_users, [
    :shared("/_calls/account/join"),
    :shared("/_calls/reset/*"),
    :shared("/_calls/book/page"),
    :shared("/_calls/matches/latest_results"),
    :shared("/_calls/matches/one"),
    :shared("/_calls/matches/opponents"),
    :shared("/_calls/matches/start"),
    :shared("/_calls/players/*"),
    :shared("/_calls/ranking/*"),
  ])
}

// The test above lets a `:shared` route send anything. This one plays a scene twice, changing only
// a secret, and fails if any route then sends an outsider something different. Copy it for each
// thing that your app hides, such as a private title or a bid.
test "only staff can tell what a member's email address is" with scenarios {
  set_time_limit(5m)
  two_worlds.run(play, worlds => {
    (owner, (bo, _)) = (signed_in("owner"), invited("bo"))
    _ = worlds.secretly_either(
      owner: owner,
      outsiders: [bo, anonymous()],
      () => owner.post_call(Server.people.invite("Ann", "ann@example.com", :regular)),
      () => owner.post_call(Server.people.invite("Ann", "amy@example.com", :regular)),
    )
  })
}

// List what a lower role may use after `except`, so that a route that's added later is refused too.
const only_for_owners = """
  /_calls/people/* /_calls/rulings/* /_calls/desk/unsettled except /_calls/people/list
  /_calls/people/invite /_calls/people/withdraw /_calls/people/set_disabled
  """

// This is called for each of two users, on one server. If the test can't make an export work, it
// prints a line to add here, and a release waits for that.
fn set_up_users(name: Str) -> Customer {
  (user, signed_out, owner) = (joined(name), joined("old-{name}"), signed_in("owner"))
  expect signed_out.post("/_calls/sign_out", "").status() == 204
  ((clerk, _), (leaver, leaver_id)) =
    (invited("clerk-{name}", :staff), invited("left-{name}", :staff))

  // There's a game to enter, withdraw, confirm and take back, and a finished match to play again.
  rival = joined("rival-{name}")
  _ = start_match(user, rival, 5)
  start_match(user, rival, 5).enter(played("", :white))
  start_match(rival, user, 5).enter(played("wb", :white))
  start_match(user, rival, 5).play([played("", :white)])
  start_match(user, rival, 1).play([played("", :white)])
  start_match(leaver, user, 5).enter(played("", :white))
  Customer {
    people: [user, rival],
    staff: [copy owner, copy clerk],  // They may see every user's data.
    staff_only: ["/_calls/people/*", "/_calls/rulings/*", "/_calls/desk/unsettled"],
    refused: [(signed_out, "/_calls/account/my_name"), (clerk, only_for_owners)],
    leavers: [(leaver, owner.new_call(Server.people.set_disabled(leaver_id, true)))],
  }
}
