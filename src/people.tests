import calls { Seen }
import test_tabs { css }
import server/scenarios { TestClient, anonymous, becomes_true, checkpoint, wait }
import ./account { joined, mailed_code, signed_in }
import ./main { play }
import ./patterns
import ./people
import ./reset
import ./roles { Role }
import ./team { Team }

// Returns someone whom the coordinator has invited, and their account's id.
pub fn invited(name: Str, role: Role = :learner) -> (TestClient, Text) {
  (admin, since) = (signed_in("admin"), checkpoint())
  admin.send(Server.people.invite(name, "{name.lower_ascii()}@example.com", role))
  anonymous().send(Server.reset.set_password(mailed_code(name, since), "a-password"))
  (signed_in(name), id_of(admin, name))
}

fn id_of(staff: TestClient, name: Str) -> Text {
  everyone = staff.send(Server.people.list())
  copy (everyone.first_where(it => it.email.equals_no_case_ascii("{name}@example.com"))
    else panic("not listed")).id
}

// Someone's access, as this coordinator's list now has it.
pub fn listed(staff: TestClient, id: Str) -> Seen<Access> {
  everyone = staff.send(Server.people.list())
  Seen.of(everyone.first_where(it => it.id == id)?.access else panic("not listed"))
}

test "a coordinator invites someone as an apprentice, demotes them, and disables them"
    with scenarios, test_tabs {
  play(() => {
    (office, since) = (signed_in("admin").open_tab("/account"), checkpoint())
    office.click("People")
    office.type("Their name", "ann")
    office.type("Their email", "ann@example.com")
    office.type("Their role", "apprentice: writes patterns")
    office.click("Invite")
    anonymous().send(Server.reset.set_password(mailed_code("ann", since), "a-password"))

    ann = signed_in("ann")
    expect ann.send(Server.patterns.list()).is_empty()
    office.click("Change ann@example.com")
    office.click("Make learner")
    expect ann.send(Server.patterns.list()) fails e and e.kind is :forbidden
    office.click("Change ann@example.com")
    office.click("Disable")
    expect ann.send(Server.patterns.list()) fails e and e.kind is :signed_out
  })
}

test "a coordinator lets a newcomer in, whose open page then has the class's sentences"
    with scenarios, test_tabs {
  play(() => {
    Team().fill_collection()
    (newcomer, office) = (joined("bo").open_tab("/"), signed_in("admin").open_tab("/people"))
    expect newcomer.is_visible("2 sentences") and office.count(css(".list li")) == 1
    office.click("Let bo@example.com in")
    expect becomes_true(15s, () => newcomer.is_visible("4 sentences"))
    expect office.count(css(".list li")) == 0

    office.click("Change bo@example.com")
    office.click("Make newcomer")
    expect becomes_true(15s, () => newcomer.is_visible("2 sentences"))
  })
}

test "letting someone in doesn't demote them if they've just been made an elder"
    with scenarios, test_tabs {
  play(() => {
    (bo, (cy, _)) = (joined("bo"), invited("cy", :coordinator))
    (slow, other) = (signed_in("admin").open_tab("/people"), cy.open_tab("/people"))
    slow.set_network(:late_request(5s))
    slow.click("Let bo@example.com in")
    other.click("Change bo@example.com")
    other.click("Make elder")
    wait(20s)
    expect bo.send(Server.account.me())?.role == some(:elder)
  })
}

test "a change to someone's access is refused if another coordinator has changed it first"
    with scenarios, test_tabs {
  set_time_limit(120s)
  play(() => {
    (_, (cy, _)) = (invited("bo", :apprentice), invited("cy", :coordinator))
    (slow, other) = (signed_in("admin").open_tab("/people"), cy.open_tab("/people"))
    for tab in [slow, other] { tab.click("Change bo@example.com") }
    slow.set_network(:late_request(5s))
    slow.click(each("Make learner", "Make elder", "Disable"))
    other.click(each("Make newcomer", "Make coordinator", "Disable"))
    decided = cy.send(Server.people.list())
    wait(20s)
    expect cy.send(Server.people.list()) == decided
    expect slow.has_text(css("body"), "Someone else has changed this person")
  })
}

test "only a coordinator can list, invite or disable people, or give a role" with scenarios {
  play(() => {
    ((ann, ann_id), (_, bo_id)) = (invited("ann", each(:apprentice, :elder)), invited("bo"))
    expect ann.send(Server.people.list()) fails e and e.kind is :forbidden
    inviting = Server.people.invite("cy", "cy@example.com", :learner)
    expect ann.send(inviting) fails e and e.kind is :forbidden
    for id in [ann_id, bo_id] {
      seen = listed(signed_in("admin"), id)
      expect ann.send(Server.people.set_role(seen, :elder)) fails e and e.kind is :forbidden
      expect ann.send(Server.people.set_disabled(seen, true)) fails e and e.kind is :forbidden
    }
  })
}

test "a coordinator can disable another, even the first, but not themselves" with scenarios {
  play(() => {
    ((ann, ann_id), first) = (invited("ann", :coordinator), signed_in("admin"))
    ann.send(Server.people.set_disabled(listed(ann, id_of(ann, "admin")), true))
    expect first.send(Server.people.list()) fails e and e.kind is :signed_out
    herself = listed(ann, ann_id)
    expect ann.send(Server.people.set_disabled(herself, true)) fails e and e.kind is :forbidden
    expect ann.send(Server.people.set_role(herself, :elder)) fails e and e.kind is :forbidden
  })
}
