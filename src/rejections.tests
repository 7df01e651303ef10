import test_tabs { css }
import server/scenarios { kill, start, wait }
import ../share/examples { bear, cat, dog, seeing, who_sees }
import ../share/wording { Spelling, Wording }
import ./account { signed_in }
import ./main { play }
import ./people { invited }
import ./team { Team }
import ./approvals

test "one rejection takes a text out of every pattern, old or new, and lasts" with scenarios {
  play(() => {
    team = Team()
    (first, second) = (team.add(seeing()), team.add(who_sees([dog])))
    team.approve_pattern(second, :everyone)
    team.reject(first, 0)
    expect team.standings(first) == [:rejected, :waiting]
    expect team.standings(second) == [:rejected, :for_public]

    kill()
    start([])

    // This splits the same letters another way, and punctuates and translates them differently.
    frame = Spelling {
      syllabary: "Ꭹ[1]ᏥᎪᏩᏘᎭ!",
      phonetics: "gi[1] tsigowatiha!",
      english: "Look, [1]!",
    }

    third = team.add(Wording { ..seeing([Spelling { ..dog, syllabary: "ꮯ" }]), frame })
    expect team.standings(third) == [:rejected]
  })
}

test "no approval brings a rejected sentence back" with scenarios {
  play(() => {
    team = Team()
    id = team.add(seeing())
    team.reject(id, 0)
    team.approve_pattern(id, :everyone)
    expect team.elder.send(Server.approvals.approve(id, team.seen(id, 0), :everyone)) fails e
      and e.message.contains("has been rejected")
    expect team.standings(id) == [:rejected, :for_public]
  })
}

test "a rejection that's taken back leaves its sentence waiting for a new approval" with scenarios {
  play(() => {
    team = Team()
    id = team.add(seeing([dog, cat, bear]))
    team.approve(id, 0, :everyone)
    for position in [0, 1] { team.reject(id, position) }
    team.approve_pattern(id, :everyone)
    for position in [0, 1] { team.take_back(id, position) }
    expect team.standings(id) == [:waiting, :waiting, :for_public]
  })
}

test "a late call to take back a rejection doesn't undo a newer one" with scenarios {
  play(() => {
    team = Team()
    id = team.add(seeing())
    team.reject(id, 0)
    taking_back = Server.rejections.take_back(team.rejection(id, 0))
    team.elder.send(taking_back)
    team.reject(id, 0)
    expect team.elder.send(taking_back) fails e and e.code == "changed_elsewhere"
    expect team.standings(id) == [:rejected, :waiting]
  })
}

test "nobody but an elder can reject, or take a rejection back" with scenarios {
  play(() => {
    team = Team()
    id = team.add(seeing())
    team.reject(id, 0)
    for call in [
      Server.rejections.reject([team.sheet(id).lines[1].sentence], ""),
      Server.rejections.take_back(team.rejection(id, 0)),
    ] {
      for other in [copy team.apprentice, signed_in("admin")] {
        expect other.send(call) fails e and e.message == "Only an elder can decide that."
      }
    }
  })
}

test "the rejected list has each text once, newest first, and only an elder takes one back"
    with scenarios, test_tabs {
  set_time_limit(120s)
  play(() => {
    team = Team()
    expect team.elder.open_tab("/rejected").is_visible("Nothing has been rejected.")
    (first, second) = (team.add(seeing()), team.add(who_sees([dog])))
    team.reject(first, 0, reason: "Not said that way")
    wait(25h)
    team.reject(second, 0)
    team.reject(second, 1)
    team.delete(first)

    apprentice = team.apprentice.open_tab("/rejected")
    expect apprentice.texts(css("td .english")) == ["You see the dog.", "I see a dog."]
    for shown in ["Not said that way", "Edna", "Mar 1, 2027"] {
      expect apprentice.has_text(css("tbody tr", showing: "I see a dog."), shown)
    }

    expect apprentice.count(css("tbody button")) == 0
    elder = team.elder.open_tab("/rejected")
    elder.click("Take back: I see a dog.")
    elder.click("Yes, take back")
    expect team.standings(second) == [:waiting, :rejected]
  })
}

test "a statement and its question share one rejection, which is the first elder's"
    with scenarios, test_tabs {
  play(() => {
    team = Team()
    asking = Spelling {
      syllabary: "[1] ᏥᎪᏩᏘᎭ?",
      phonetics: "[1] tsigowatiha?",
      english: "Do I see a [1]?",
    }

    (statement, question) = (team.add(seeing()), team.add(Wording { ..seeing(), frame: asking }))
    team.reject(statement, 0, reason: "typo")
    expect team.standings(question) == [:rejected, :waiting]
    Team { ..team, elder: invited("Ola", :elder).0 }.reject(question, 0, reason: "never")

    tab = team.elder.open_tab("/rejected")
    expect tab.count(css("tbody tr")) == 1
    expect tab.has_text(css("tbody tr"), "Edna") and tab.has_text(css("tbody tr"), "typo")
    tab.click("Take back: I see a dog.")
    tab.click("Yes, take back")
    for id in [statement, question] { expect team.standings(id) == [:waiting, :waiting] }
  })
}
