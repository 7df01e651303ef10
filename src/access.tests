import server/access_test { Customer }
import server/scenarios { anonymous }
import server/two_worlds
import ../share/examples { seeing }
import ../share/wording { Wording }
import ./account { joined, signed_in }
import ./main { play }
import ./people { invited }
import ./patterns

// This fails if a user can see or change what's another's, or use what's only for staff. It finds
// each export by itself. What the app is meant to share is listed here.
test "each route keeps users apart" with scenarios {
  set_time_limit(5m)
  access_test.run(play, set_up_users, [
    :shared("/_calls/account/join"),
    :shared("/_calls/reset/*"),
  ])
}

// The test above lets a `:shared` route send anything. Those below play a scene twice, changing
// only a secret, and fail if any route then sends an outsider something different.
test "only a coordinator can tell what a member's email address is" with scenarios {
  set_time_limit(5m)
  two_worlds.run(play, worlds => {
    (admin, (bo, _)) = (signed_in("admin"), invited("bo"))
    _ = worlds.secretly_either(
      owner: admin,
      outsiders: [bo, anonymous()],
      () => admin.post_call(Server.people.invite("Ann", "ann@example.com", :learner)),
      () => admin.post_call(Server.people.invite("Ann", "amy@example.com", :learner)),
    )
  })
}

// These list what a role may use after `except`, so that a route that's added later is refused too.
const not_for_apprentices = "/_calls/people/*"

// This is called for each of two users, on one server. The users are newcomers, and those who work
// on the patterns are the test's staff, who may see everyone's.
fn set_up_users(name: Str) -> Customer {
  (user, signed_out, admin) = (joined(name), joined("old-{name}"), signed_in("admin"))
  expect signed_out.post("/_calls/sign_out", "").status() == 204
  (apprentice, _) = invited("apprentice-{name}", :apprentice)
  (leaver, leaver_id) = invited("left-{name}", :elder)
  wording = Wording { ..seeing(), topic: "Topic of {name}" }
  for author in [copy apprentice, copy leaver] { _ = author.send(Server.patterns.add(wording)) }
  Customer {
    people: [user],
    staff: [copy admin, copy apprentice],
    staff_only: ["/_calls/people/*", "/_calls/patterns/*"],
    refused: [(signed_out, "/_calls/account/change_password"), (apprentice, not_for_apprentices)],
    leavers: [(leaver, admin.new_call(Server.people.set_disabled(leaver_id, true)))],
  }
}
