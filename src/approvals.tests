import server/scenarios { anonymous }
import ../share/examples { bear, cat, dog, in_topic, seeing, who_sees }
import ./account { signed_in }
import ./main { play }
import ./people
import ./people { invited, listed }
import ./team { Team, browsed }

test "an elder approves one sentence, then the whole pattern, and then withdraws one"
    with scenarios {
  play(() => {
    team = Team()
    id = team.add(seeing([dog, cat, bear]))
    expect team.standings(id) == [:waiting, :waiting, :waiting]
    team.approve(id, 1, :everyone)
    expect team.standings(id) == [:waiting, :for_public, :waiting]
    expect team.sheet(id).lines.map(line => line.decided_by) == [none, "Edna", none]
    team.approve_pattern(id, :classroom)
    expect team.standings(id) == [:for_class, :for_class, :for_class]
    team.approve_pattern(id, :everyone)
    team.undo(id, 2)
    expect team.standings(id) == [:for_public, :for_public, :waiting]
  })
}

test "a sentence that she kept for class stays there when its pattern is opened" with scenarios {
  play(() => {
    team = Team()
    id = team.add(seeing())
    team.approve(id, 0, :classroom)
    team.approve_pattern(id, :everyone)
    expect team.standings(id) == [:for_class, :for_public]
    team.approve(id, 0, :everyone)
    expect team.standings(id) == [:for_public, :for_public]
  })
}

test "a text that one pattern has for class isn't public in another" with scenarios {
  play(() => {
    team = Team()
    (first, second) = (team.add(seeing()), team.add(who_sees([dog])))
    steps: [(Str, Audience)] = [(first, :classroom), (second, :everyone)]
    for (id, audience) in if each(true, false) { copy steps } else { steps.reversed() } {
      team.approve_pattern(id, audience)
    }

    expect team.standings(second) == [:for_class, :for_public]

    // Opening the text in one pattern doesn't open another's translation of it.
    team.approve(second, 0, :everyone)
    expect team.standings(second) == [:for_public, :for_public]
    expect team.standings(first) == [:for_class, :for_class]
  })
}

test "a sentence that she kept for class stays there when another translation is opened"
    with scenarios {
  play(() => {
    team = Team()
    (first, second) = (team.add(seeing()), team.add(who_sees([dog])))
    team.approve(first, 0, :classroom)
    if each(false, true) { team.undo(first, 0) }
    team.approve_pattern(first, :everyone)
    team.approve(second, 0, :everyone)
    expect browsed(anonymous()) == ["I see a cat.", "I see the dog."]
    expect team.standings(first) == [:for_class, :for_public]
  })
}

test "a sentence that she kept for class stays there if another translation was opened first"
    with scenarios {
  play(() => {
    team = Team()
    (first, second) = (team.add(seeing()), team.add(who_sees([dog])))
    team.approve(first, 0, :classroom)
    team.approve(second, 0, :everyone)
    team.approve_pattern(first, :everyone)
    expect browsed(anonymous()) == ["I see a cat.", "I see the dog."]
    team.approve(first, 0, :everyone)
    expect team.standings(first) == [:for_public, :for_public]
  })
}

test "a sentence that stayed in class with its pattern isn't opened along with another pattern"
    with scenarios {
  play(() => {
    (team, (ola, _)) = (Team(), invited("Ola", :elder))
    (first, second) = (team.add(seeing()), team.add(who_sees([dog])))
    for id in [copy first, copy second] { team.approve_pattern(id, :classroom) }
    team.approve_pattern(first, :everyone)
    ola.send(Server.approvals.approve_pattern(team.version(second), :everyone))
    expect browsed(anonymous()) == ["I see a cat.", "I see the dog.", "You see the dog."]
    expect team.standings(first) == [:for_class, :for_public]
    expect team.sheet(first).lines[0].decided_by == "Edna"
  })
}

test "opening a kept sentence in a copy frees other copies, but not the one that she kept"
    with scenarios {
  play(() => {
    team = Team()
    (first, pets) = (team.add(seeing()), team.add(in_topic("Pets", seeing())))
    team.approve(first, 0, :classroom)
    team.approve_pattern(pets, :everyone)
    expect team.standings(pets) == [:for_class, :for_public]

    team.approve(pets, 0, :everyone)
    team.approve_pattern(first, :everyone)
    team.approve_pattern(team.add(in_topic("Farm", seeing())), :everyone)
    for topic in ["Pets", "Farm"] {
      expect browsed(anonymous(), topic: topic) == ["I see a cat.", "I see a dog."]
    }

    expect browsed(anonymous(), topic: "Animals") == ["I see a cat."]
    expect team.standings(first) == [:for_class, :for_public]
  })
}

test "an elder's decisions stand once she's disabled" with scenarios {
  play(() => {
    (ann, (edna, edna_id)) = (invited("Ann", :apprentice).0, invited("Edna", :elder))
    team = Team { apprentice: ann, elder: edna }
    id = team.add(seeing([dog, cat, bear]))
    team.reject(id, 0)
    team.approve(id, 1, :classroom)
    team.approve_pattern(id, :everyone)
    admin = signed_in("admin")
    admin.send(Server.people.set_disabled(listed(admin, edna_id), true))

    with_ola = Team { ..team, elder: invited("Ola", :elder).0 }
    with_ola.approve_pattern(id, :everyone)
    expect with_ola.standings(id) == [:rejected, :for_class, :for_public]
    expect browsed(anonymous()) == ["I see a bear."]
  })
}

test "an approval doesn't reach a copy of its pattern" with scenarios {
  play(() => {
    team = Team()
    team.approve_pattern(team.add(seeing()), :everyone)
    expect team.standings(team.add(seeing())) == [:waiting, :waiting]
  })
}

test "an elder whose screen is behind can't undo another's decision" with scenarios {
  play(() => {
    (team, (other, _)) = (Team(), invited("Ola", :elder))
    id = team.add(seeing())
    (version, first) = (team.version(id), team.seen(id, 0))
    team.approve_pattern(id, :classroom)
    for call in [
      Server.approvals.approve_pattern(version, :everyone),
      Server.approvals.approve(id, first, :everyone),
      Server.approvals.withdraw(id, first),
    ] {
      expect other.send(call) fails e and e.message == changed
    }

    expect team.standings(id) == [:for_class, :for_class]
  })
}

test "a whole pattern isn't approved if two sentences have swapped places since she looked"
    with scenarios {
  play(() => {
    (team, (other, _)) = (Team(), invited("Ola", :elder))
    id = team.add(seeing([dog, cat, bear]))
    team.reject(id, 0)
    version = team.version(id)
    team.take_back(id, 0)
    team.reject(id, 1)
    expect other.send(Server.approvals.approve_pattern(version, :everyone)) fails e
      and e.message == changed
    expect team.standings(id) == [:waiting, :rejected, :waiting]
  })
}

test "a whole pattern isn't approved if a text that she saw as staying in class no longer would"
    with scenarios {
  play(() => {
    (team, (other, _)) = (Team(), invited("Ola", :elder))
    (first, second) = (team.add(seeing()), team.add(who_sees([dog])))
    team.approve(second, 0, :classroom)
    version = team.version(first)
    team.approve(second, 0, :everyone)
    expect other.send(Server.approvals.approve_pattern(version, :everyone)) fails e
      and e.message == changed
    expect team.standings(first) == [:waiting, :waiting]
  })
}

test "nobody but an elder can approve or withdraw, not even a coordinator" with scenarios {
  play(() => {
    team = Team()
    id = team.add(seeing())
    for call in [
      Server.approvals.approve_pattern(team.version(id), :everyone),
      Server.approvals.approve(id, team.seen(id, 0), :everyone),
      Server.approvals.withdraw(id, team.seen(id, 0)),
    ] {
      for other in [copy team.apprentice, signed_in("admin")] {
        expect other.send(call) fails e and e.message == "Only an elder can decide that."
      }

      expect anonymous().send(call) fails e and e.kind is :signed_out
    }
  })
}
