import calls { Seen }
import server/access_test { Customer }
import server/scenarios { TestClient, anonymous }
import server/two_worlds
import ../share/examples { bear, dog, seeing, some_pairs, who_sees }
import ../share/sentences { sentences_of }
import ../share/standing { Audience }
import ../share/wording { Wording }
import ./account { joined, signed_in }
import ./collection
import ./ids
import ./lesson { rename_as }
import ./main { play }
import ./patterns
import ./people { invited, listed }
import ./practice
import ./rejections { Reference }
import ./team { Team }
import ./topics

// This fails if a user can see or change what's another's, or use what's only for staff. It finds
// each export by itself. What the app is meant to share is listed here.
test "each route keeps users apart" with scenarios {
  set_time_limit(5m)
  access_test.run(play, set_up_users, [
    :shared("/_calls/account/join"),
    :shared("/_calls/reset/*"),
    :shared("/_calls/collection/*"),
    :shared("/_calls/practice/*"),
  ])
}

// The test above lets a `:shared` route send anything. Those below play a scene twice, changing
// only a secret, and fail if any route then sends an outsider something different.
test "only a coordinator can tell what a member's email address is" with scenarios {
  set_time_limit(5m)
  two_worlds.run(play, worlds => {
    (admin, (bo, _)) = (signed_in("admin"), invited("bo"))
    _ = worlds.secretly_either(
      owner: admin,
      outsiders: [bo, anonymous()],
      () => admin.post_call(Server.people.invite("Ann", "ann@example.com", :learner)),
      () => admin.post_call(Server.people.invite("Ann", "amy@example.com", :learner)),
    )

    for outsider in [bo, anonymous()] { probe(outsider) }
  })
}

test "nothing tells an outsider what's been approved for class, rejected or left waiting"
    with scenarios {
  set_time_limit(5m)
  two_worlds.run(play, worlds => {
    (team, newcomer) = (Team(), joined("mal"))
    team.approve_pattern(team.add(seeing([bear])), :everyone)
    _ = worlds.secretly(owner: team.elder, outsiders: [newcomer, anonymous()], () => {
      id = team.add(who_sees())
      team.reject(id, 0, reason: "Not said")
      team.approve_pattern(id, :classroom)
      team.apprentice.post_call(Server.patterns.add(seeing([dog])))
    })

    for outsider in [newcomer, anonymous()] { probe(outsider) }
  })
}

test "nothing tells a learner what's been rejected or left waiting" with scenarios {
  set_time_limit(5m)
  two_worlds.run(play, worlds => {
    (team, (learner, _)) = (Team(), invited("Lee", :learner))
    team.approve_pattern(team.add(seeing([bear])), :classroom)
    _ = worlds.secretly(owner: team.elder, outsiders: [learner], () => {
      team.reject(team.add(who_sees()), 0, reason: "Not said")
      team.apprentice.post_call(Server.patterns.add(seeing([dog])))
    })

    probe(learner)
  })
}

// These calls need arguments that the test can't make up.
fn probe(outsider: TestClient) {
  for (topic, search) in [("Seeing", ""), ("", "horse"), ("Animals", "ᎩᏟ"), ("Seeing", "gitli")] {
    _ = outsider.post_call(Server.collection.browse(topic, search, 1))
    _ = outsider.post_call(Server.practice.deck(topic, "a"))
    _ = outsider.post_call(Server.topics.plan(topic, "Animals"))
  }

  rejection = Reference { text_id: ids.text_id(sentences_of(who_sees())[0]), stamp: "" }
  _ = outsider.post_call(Server.rejections.take_back(Seen.of([rejection])))
  _ = outsider.post_call(Server.patterns.add(seeing([dog])))
}

// These list what a role may use after `except`, so that a route that's added later is refused too.
const not_for_learners = """
  /_calls/* except /_calls/account/* /_calls/reset/* /_calls/session /_calls/sign_out
  /_calls/collection/* /_calls/practice/*
  """

const not_for_apprentices = """
  {not_for_learners} /_calls/patterns/* /_calls/review/* /_calls/rejections/list
  /_calls/rejections/texts
  """

// This is called for each of two users, on one server. The users are newcomers, and those who work
// on the patterns are the test's staff, who may see everyone's.
fn set_up_users(name: Str) -> Customer {
  (user, signed_out, admin) = (joined(name), joined("old-{name}"), signed_in("admin"))
  expect signed_out.post("/_calls/sign_out", "").status() == 204
  team = Team {
    apprentice: invited("apprentice-{name}", :apprentice).0,
    elder: invited("elder-{name}", :elder).0,
  }

  (learner, _) = invited("learner-{name}", :learner)

  // A call that only works once isn't tried as someone who still has calls to make here.
  (idle_apprentice, _) = invited("idle-{name}", :apprentice)
  (leaver, leaver_id) = invited("left-{name}", :elder)
  leaver_access = listed(admin, leaver_id)
  wording = Wording { ..seeing(), topic: "Topic of {name}" }
  _ = leaver.send(Server.patterns.add(wording))
  rename_as(team.elder, wording.topic, "Renamed by {name}")
  id = team.add(Wording { ..some_pairs(), topic: "Topic of {name}" })
  for audience in Audience.all {
    team.approve_pattern(id, audience)
    team.approve(id, 0, audience)
  }

  team.approve_pattern(id, :classroom)
  team.undo(id, 1)
  for position in [2, 3] { team.reject(id, position, reason: "Said by {name}") }
  team.take_back(id, 2)
  team.hand_back(id, "Noted by {name}")
  Customer {
    people: [user],
    staff: [copy team.elder, copy admin, copy team.apprentice, copy idle_apprentice, copy learner],
    staff_only: [
      "/_calls/people/*", "/_calls/patterns/*", "/_calls/review/*", "/_calls/approvals/*",
      "/_calls/rejections/*", "/_calls/hand_backs/*", "/_calls/topics/*",
    ],
    refused: [
      (signed_out, "/_calls/account/change_password"),
      (learner, not_for_learners),
      (team.apprentice, not_for_apprentices),
      (idle_apprentice, not_for_apprentices),
    ],
    leavers: [(leaver, admin.new_call(Server.people.set_disabled(leaver_access, true)))],
  }
}
