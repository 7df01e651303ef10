import test_tabs { css }
import server/scenarios { becomes_true, wait }
import ../share/examples { bear, cat, dog, seeing }
import ./approvals
import ./main { play }
import ./people { invited }
import ./team { Team }

with scenarios, test_tabs

test "a pattern that's handed back leaves the elder's list until it's edited" {
  play(() => {
    team = Team()
    id = team.add(seeing())
    team.approve(id, 0, :classroom)
    elder = team.elder.open_tab("/patterns/{id}")
    elder.type("What should change", "Check the word for cat")
    elder.click("Hand it back")
    elder.click("All patterns")
    expect elder.texts(css("[role=tab]"))
      == ["Waiting (0)", "Handed back (1)", "Mine (0)", "All (1)"]
    expect team.standings(id) == [:for_class, :waiting]

    apprentice = team.apprentice.open_tab("/patterns/{id}/edit")
    expect apprentice.is_visible("Edna handed this back: Check the word for cat")
    team.update(id, seeing([dog, bear]))
    expect becomes_true(5s, () => elder.is_visible("Waiting (1)"))
      and elder.is_visible("Handed back (0)")
    elder.visit("/patterns/{id}")
    expect elder.is_visible("Edited since Edna wrote: Check the word for cat")

    team.approve_pattern(id, :classroom)
    expect becomes_true(5s, () => elder.count(css(".elder-note")) == 0)
    team.update(id, seeing([dog, bear, cat]))
    expect team.sheet(id).version.note is none
  })
}

test "only an elder hands a pattern back, with a note, and as she saw it" {
  play(() => {
    team = Team()
    id = team.add(seeing())
    seen = team.version(id)
    expect team.apprentice.send(Server.hand_backs.hand_back(seen, "No")) fails e
      and e.kind is :forbidden
    expect team.elder.send(Server.hand_backs.hand_back(seen, " ")) fails e and e.field == "note"
    team.update(id, seeing([dog]))
    expect team.elder.send(Server.hand_backs.hand_back(seen, "No")) fails e
      and e.code == "changed_elsewhere"
  })
}

test "an elder's note isn't replaced or cleared by another who hasn't seen it" {
  play(() => {
    (team, (ola, _)) = (Team(), invited("Ola", :elder))
    id = team.add(seeing())
    seen = team.version(id)
    ola.send(Server.hand_backs.hand_back(seen, "The word for cat is wrong"))
    late = each(
      Server.approvals.approve_pattern(seen, :everyone),
      Server.hand_backs.hand_back(seen, "Add a bear"),
    )
    expect team.elder.send(late) fails e and e.code == "changed_elsewhere"
    expect team.sheet(id).version.note?.text == "The word for cat is wrong"
    expect team.standings(id) == [:waiting, :waiting]
  })
}

test "a note that she's typing outlasts an edit of the pattern" {
  play(() => {
    team = Team()
    id = team.add(seeing())
    tab = team.elder.open_tab("/patterns/{id}")
    tab.type("What should change", "The word for cat is wrong")
    team.update(id, seeing([dog, cat, bear]))
    wait(3s)
    tab.click("Read it again")
    tab.click("Hand it back")
    expect tab.is_visible("Edna handed this back: The word for cat is wrong")
    expect tab.value("What should change") == ""

    // Her own note doesn't stop her next decision.
    tab.click("Approve all for class")
    tab.click("Yes, approve")
    expect team.standings(id) == [:for_class, :for_class, :for_class]
  })
}

test "a note that's blank or too long is explained at its field" {
  play(() => {
    team = Team()
    tab = team.elder.open_tab("/patterns/{team.add(seeing())}")
    (note, message) = each(
      (Text(" "), "Say what should change."),
      ("a".repeat(501), "Keep this to 500 characters."),
    )
    tab.type("What should change", note)
    tab.click("Hand it back")
    expect tab.is_visible(message) and tab.attribute("What should change", "aria-invalid") == "true"
  })
}
